/* Start over overhangs its line, so that it doesn't push the tasks down. */
.heading { flex: none; flex-wrap: nowrap; height: 1rem }

.tasks, .outcomes { display: grid; gap: 0.5rem }

.task { display: grid; grid-template-columns: auto 1fr; gap: 0.2rem 0.75rem; text-align: start }

.ordinal { grid-row: span 2; color: var(--muted-foreground); font: 1.4rem var(--font-serif) }

.progress { display: flex; align-items: center; gap: 0.5rem; height: 1.3rem; font-weight: 400 }

.underway { --tone: var(--primary-foreground); --tone-soft: var(--primary) }

/* These stay in reach when there are too many tasks to fit. */
.outcomes {
  position: sticky;
  bottom: 0;
  grid-template-columns: 1fr 1fr;
  padding-block: 0.4rem;
  background: var(--card);
}

.outcomes .pad {
  min-height: 3.25rem;
  padding-inline: 0.25rem;
  border-color: color-mix(in srgb, var(--tone-mark) 45%, transparent);
  background: var(--tone-soft);
  color: var(--tone);
  white-space: nowrap;
}

.hint { grid-column: span 2 }

.prompt { font: 1.1rem / 1.4 var(--font-serif) }

/* On a laptop, many tasks scroll, and leave room for the outcomes and the words to read. */
@media (min-width: 64rem) {
  .panel { overflow-y: auto }

  .panel > .tasks {
    grid-auto-rows: max-content;
    min-height: 4.25rem;
    max-height: max(17rem, 100dvh - 30.5rem);
    margin: -4px;
    padding: 4px;
    overflow-y: auto;
    scroll-padding: 2rem;
  }
}
