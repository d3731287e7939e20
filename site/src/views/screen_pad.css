.heading { flex-wrap: nowrap; height: 1rem; white-space: nowrap }

.screens { display: flex; flex-wrap: wrap; gap: 0.5rem }

.pad { min-width: 5.4rem; padding-inline: 0.6rem }

.detour {
  border-color: var(--input);
  border-style: dashed;
  background: none;
  color: var(--muted-foreground);
  box-shadow: none;
}

.pad[aria-pressed="true"] { background: var(--primary); color: var(--primary-foreground) }

.other { border-color: transparent; background: none; color: var(--primary-text); box-shadow: none }
