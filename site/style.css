@import "stet/look";

@palette { color: #14655f; gray: warm }

:root {
  --radius: 10px;
  --font-serif: "Iowan Old Style", Charter, Georgia, "Liberation Serif", serif;
}

body { background: var(--sidebar) }

h1 {
  font-family: var(--font-serif);
  font-size: 2.1rem;
  letter-spacing: -0.015em;
}

main { overflow-wrap: anywhere }

.panel {
  display: flex;
  flex-direction: column;
  gap: 0.9rem;
  min-width: 0;
  padding: 1.25rem;
  border: 1px solid var(--border);
  border-radius: 14px;
  background: var(--card);
}

.panel :is(h2, h3, p), .panel > * { margin-block: 0 }

.eyebrow {
  color: var(--muted-foreground);
  font-size: 0.72rem;
  font-weight: 700;
  letter-spacing: 0.08em;
  text-transform: uppercase;
}

.bare-list { margin: 0; padding: 0; list-style: none }

.tools { --gap: 0.15rem; flex-wrap: nowrap }

.field { display: grid; gap: 0.4rem }

.inline-form { display: flex; flex-direction: row; align-items: center; gap: 0.5rem }
.inline-form input { flex: 1; min-width: 0 }

@media (max-width: 40rem) {
  h1 { font-size: 1.7rem }
  .panel { padding: 0.9rem }
}
