.finding {
  margin: 0;
  padding: 0;
  border: 0;
  border-top: 1px solid var(--border);
  border-radius: 0;
  break-inside: avoid;
}

summary {
  display: flex;
  align-items: center;
  gap: 0.9rem;
  width: auto;
  margin: 0;
  padding: 0.8rem 0;
  font-weight: 400;
  list-style: none;
  cursor: pointer;
}
summary::before, summary::after { display: none }

.chevron { flex: none; color: var(--muted-foreground) }
.finding[open] .chevron { rotate: 180deg }

.line { display: flex; flex: 1; align-items: center; gap: 0.4rem 0.9rem }

.place {
  flex: none;
  width: 1.6rem;
  color: var(--muted-foreground);
  font: 1.6rem var(--font-serif);
  text-align: center;
  white-space: nowrap;
}

.about { display: grid; flex: 1; gap: 0.1rem }

.title { font-size: 1.05rem; line-height: 1.25 }

.people { display: flex; flex-wrap: wrap; gap: 0.25rem }

.crowd { max-width: 50% }

.person {
  display: grid;
  place-items: center;
  min-width: 2rem;
  height: 2rem;
  padding-inline: 1px;
  border: 1px solid transparent;
  border-radius: 1rem;
  font-size: 0.7rem;
  font-weight: 700;
  white-space: nowrap;
}

.swatch { min-width: 0.8rem; height: 0.8rem }

.person-met { background: #c8432c; color: white }
.person-passed { border-color: var(--input); background: var(--accent) }
.person-absent { border: 1px dashed var(--input); color: var(--muted-foreground); font-weight: 400 }

.figures { display: grid; min-width: 3.8rem; text-align: end; white-space: nowrap }

.rate { font: 700 1.3rem / 1.15 var(--font-serif) }

.evidence {
  display: grid;
  grid-template-columns: repeat(auto-fill, minmax(min(17rem, 100%), 1fr));
  gap: 0.6rem;
  margin: 0;
  padding: 0 0 1rem 2.5rem;
}

article {
  display: grid;
  align-content: start;
  gap: 0.4rem;
  padding: 0.8rem;
  border-radius: var(--radius);
  background: var(--muted);
}

h3 small { font-weight: 400 }

article li { display: flex; align-items: baseline; gap: 0.6rem; padding-block: 0.15rem }

time {
  flex: none;
  color: var(--muted-foreground);
  font-size: 0.78rem;
  font-variant-numeric: tabular-nums;
}

@media (max-width: 40rem) {
  .line { flex-wrap: wrap }
  .crowd { order: 1; width: 100%; max-width: none; padding-inline-start: 2.5rem }
  .evidence { padding-inline-start: 0 }
}
