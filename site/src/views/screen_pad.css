.heading { flex: none; flex-wrap: nowrap; height: 1rem; white-space: nowrap }

.screens { display: flex; flex-wrap: wrap; gap: 0.5rem }

.pad { min-width: 5.4rem; padding-inline: 0.6rem }

.detour {
  border-color: var(--input);
  border-style: dashed;
  background: none;
  color: var(--muted-foreground);
  box-shadow: none;
}

.pad[aria-pressed="true"] { background: var(--primary); color: var(--primary-foreground) }

.other { border-color: transparent; background: none; color: var(--primary-text); box-shadow: none }

/* On a laptop, many screens scroll before they push the current one's problems out of sight. */
@media (min-width: 64rem) {
  .panel > .screens { margin: -4px; padding: 4px; overflow-y: auto; scrollbar-width: thin }
  .panel:has(.screens > :nth-child(11)) { min-height: 10.5rem }

  /* Smaller buttons put that off. */
  .screens:has(> :nth-child(14)) { gap: 0.25rem }
  .screens:has(> :nth-child(14)) .pad {
    min-height: 2rem;
    padding: 0.25rem 0.35rem;
    font-size: 0.8rem;
  }
}
