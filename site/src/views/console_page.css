.begin { min-height: 2.75rem; font-size: 1rem }

.console {
  display: grid;
  grid-template-columns: minmax(0, 1fr);
  align-content: start;
  gap: 0.85rem;
  width: 100%;
  max-width: 100rem;
  margin-inline: auto;
  outline: none;
  padding: 0.85rem 1rem;
}

.bar {
  display: flex;
  flex-wrap: wrap;
  grid-column: 1 / -1;
  align-items: center;
  gap: 0.5rem 0.85rem;
}

.bar h1 { margin: 0; font-size: 1.5rem }

.clock {
  display: flex;
  align-items: center;
  gap: 0.5rem;
  color: var(--muted-foreground);
  font-size: 1.5rem;
  font-variant-numeric: tabular-nums;
}

.clock::before {
  content: "";
  width: 0.6rem;
  height: 0.6rem;
  border-radius: 50%;
  background: var(--input);
}
.clock.running { color: var(--foreground) }
.clock.running::before { background: var(--destructive-fill) }

.pause { min-width: 6.25rem }

.column { display: flex; flex-direction: column; gap: 0.85rem; min-height: 0 }
.column > :global(:last-child) { flex-grow: 1 }

.notes { grid-column: 1 / -1; min-height: 0 }

.scroller { flex: 1 1 auto; min-height: 0; max-height: 18rem; overflow-y: auto }

@media (min-width: 44rem) {
  .console { grid-template-columns: minmax(0, 2fr) minmax(0, 3fr) }
}

/* On a laptop the console fills the window, so that nothing has to be scrolled to in a hurry. */
@media (min-width: 64rem) {
  .console {
    grid-template: auto minmax(0, 1fr) / minmax(0, 5fr) minmax(0, 8fr) minmax(0, 6fr);
    flex: none;
    height: calc(100dvh - var(--look-bars));
  }

  .column { overflow-y: auto }
  .notes { grid-column: auto }
  .scroller { max-height: none }
}
