.log { outline: none }

li { display: flex; align-items: start; gap: 0.55rem; padding-block: 0.2rem }

p { margin: 0; line-height: 1.35 }

time {
  min-width: 2.2rem;
  color: var(--muted-foreground);
  font-size: 0.78rem;
  font-variant-numeric: tabular-nums;
  line-height: 1.5rem;
  text-align: end;
  white-space: nowrap;
}

.mark {
  display: grid;
  flex: none;
  place-items: center;
  width: 1.5rem;
  height: 1.5rem;
  border-radius: 50%;
  background: var(--tone-soft);
  color: var(--tone);
}

.mark :global(svg) { width: 0.8rem; height: 0.8rem }

.entry { flex: 1; padding-top: 0.15rem }

.started { --tone: var(--primary-foreground); --tone-soft: var(--primary) }
.started .entry { font-weight: 600 }
.started:not(:first-child) {
  margin-top: 0.5rem;
  padding-top: 0.7rem;
  border-top: 1px solid var(--border);
}

.visited {
  --tone: var(--muted-foreground);
  --tone-soft: transparent;
  color: var(--muted-foreground);
}

.written { --tone: var(--primary-text); --tone-soft: var(--selected) }

.quotation { font: italic 1.05rem / 1.3 var(--font-serif) }

.filed { color: var(--destructive); font-size: 0.78rem; font-weight: 600 }

.marked {
  width: fit-content;
  padding-inline: 0.4rem;
  border: 1px dashed var(--input);
  border-radius: 1rem;
  color: var(--muted-foreground);
  font-size: 0.72rem;
  font-weight: 600;
}

.edit { display: flex; align-items: center; height: 1.5rem }

@media (hover: hover) {
  li:not(:hover, :focus-within) .edit { opacity: 0.3 }
}
