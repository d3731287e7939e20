@import "stet/look";

@palette { color: #14655f; gray: warm }

:root {
  --radius: 10px;
  --trouble: #d9543c;
  --font-serif: "Iowan Old Style", Charter, Georgia, "Liberation Serif", serif;
}

body { background: var(--sidebar) }

h1 {
  font-family: var(--font-serif);
  font-size: 2.1rem;
  letter-spacing: -0.015em;
}

main { overflow-wrap: anywhere }

.panel {
  display: flex;
  flex-direction: column;
  gap: 0.9rem;
  min-width: 0;
  padding: 1.25rem;
  border: 1px solid var(--border);
  border-radius: 14px;
  background: var(--card);
}

.panel :is(h2, h3, p), .panel > :not(dialog) { margin-block: 0 }

.panel :is(tr, th) { --row-background: var(--card) }
.panel th { background: var(--card) }

.eyebrow {
  color: var(--muted-foreground);
  font-size: 0.72rem;
  font-weight: 700;
  letter-spacing: 0.08em;
  text-transform: uppercase;
}

.bare-list { margin: 0; padding: 0; list-style: none }

.legend {
  display: flex;
  flex-wrap: wrap;
  gap: 0.25rem 1rem;
  color: var(--muted-foreground);
  font-size: 0.8rem;
}
.panel > .row { justify-content: space-between }
.legend li { display: flex; align-items: center; gap: 0.35rem; margin: 0 }

.shell .brand { margin-inline-start: 0 }

.tools { --gap: 0.15rem; flex-wrap: nowrap }

.field { display: grid; gap: 0.4rem }

.inline-form {
  display: flex;
  flex-direction: row;
  align-items: center;
  gap: 0.5rem;
  max-width: none;
}
.inline-form input { flex: 1; min-width: 0 }

/* A console button is large enough to hit while watching someone else. */
.pad {
  display: flex;
  align-items: center;
  justify-content: center;
  gap: 0.4rem;
  min-height: 2.75rem;
  padding: 0.5rem 0.8rem;
  border: 1px solid var(--border);
  border-radius: var(--radius);
  background: var(--muted);
  box-shadow: 0 1px 0 var(--border);
  font-weight: 600;
  line-height: 1.25;
  text-align: center;
  touch-action: manipulation;
}

.pad:hover:enabled { border-color: var(--ring) }
.pad:active:enabled { translate: 0 1px; box-shadow: none }
.pad:disabled { opacity: 0.45 }
.pad[aria-pressed="true"] { border-color: var(--primary); background: var(--selected) }

/* A task's result has the same color wherever it's shown. */
.result-unaided { --tone: var(--success); --tone-soft: var(--success-soft); --tone-mark: #3d9a6b }
.result-aided { --tone: var(--warning); --tone-soft: var(--warning-soft); --tone-mark: #e5a92f }
.result-gave_up {
  --tone: var(--destructive);
  --tone-soft: var(--destructive-soft);
  --tone-mark: var(--trouble);
}
.result-unfinished {
  --tone: var(--foreground);
  --tone-soft: var(--accent);
  --tone-mark: var(--input);
}
.result-not_tried {
  --tone: var(--muted-foreground);
  --tone-soft: var(--secondary);
  --tone-mark: var(--border);
}

.result-swatch { width: 0.8rem; height: 0.8rem; border-radius: 3px; background: var(--tone-mark) }

.result {
  padding: 0.1rem 0.5rem;
  border-radius: 1rem;
  background: var(--tone-soft);
  color: var(--tone);
  font-size: 0.75rem;
  font-weight: 600;
  white-space: nowrap;
}

@media (max-width: 40rem) {
  h1 { font-size: 1.7rem }
  .panel { padding: 0.9rem }
}

/* On a tablet, the top bar has room for the sections' names but not their icons. */
@media (min-width: 48rem) and (max-width: 56rem) {
  .shell nav svg { display: none }
}

/* In their usual corner, toasts would cover the console's field for notes. */
@media (min-width: 64rem) {
  .toasts { --toasts-inset: auto auto 1rem 1rem; max-width: 20rem }
}

@media print {
  body { background: none; print-color-adjust: exact }
  .no-print, .tools { display: none }

  /* On paper, every problem shows its notes, and no detour is folded. */
  details::details-content { content-visibility: visible; block-size: auto }
}
