.heading { flex-wrap: nowrap; height: 1rem; white-space: nowrap }

.screens { display: grid; grid-template-columns: repeat(auto-fill, minmax(5.4rem, 1fr)); gap: 0.5rem }

.pad { padding-inline: 0.35rem }

.detour { border-color: var(--input); border-style: dashed; background: none; color: var(--muted-foreground); box-shadow: none }

.pad[aria-pressed="true"] { background: var(--primary); color: var(--primary-foreground) }

.other { border-color: transparent; background: none; color: var(--primary-text); box-shadow: none }
