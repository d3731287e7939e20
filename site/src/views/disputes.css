.dispute {
  display: flex;
  flex-flow: row wrap;
  align-items: center;
  gap: 0.5rem 1rem;
  margin: 0.85rem 1rem 0;
  overflow-wrap: anywhere;
}

p { flex: 1 1 24rem; margin: 0 }

/* On a laptop the console fills the window, so it has to give up some room. */
@media (min-width: 64rem) {
  :global(.shell:has(.dispute ~ .console)) { display: flex; flex-direction: column; height: 100dvh }
  .dispute ~ :global(.console) { flex: 1; height: auto; min-height: 0 }
}
