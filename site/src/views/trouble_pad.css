.signs, .problems { display: grid; gap: 0.5rem }

.signs { grid-template-columns: repeat(4, 1fr) }
.signs .pad { padding-inline: 0.15rem; font-size: 0.82rem; white-space: nowrap }

.problems { grid-template-columns: repeat(auto-fill, minmax(11.5rem, 1fr)) }

.problem {
  flex-direction: column;
  align-items: start;
  gap: 0.15rem;
  padding-inline: 0.65rem;
  text-align: start;
}
.problem small { color: var(--muted-foreground); font-weight: 400 }

.here { border-color: var(--trouble); background: var(--destructive-soft) }

.problems:has(.problem) + .elsewhere { margin-top: 0.5rem }

.met { color: var(--destructive) }

.inline-form > * { min-height: 2.6rem }

/* The list is always as tall as its first part. The rest scrolls, in whatever room is left. */
@media (min-width: 64rem) {
  .panel > .known {
    flex: 1 0 auto;
    margin: -4px -4px -1rem;
    padding: 4px 4px 0;
    overflow-y: auto;
  }

  .elsewhere { grid-auto-rows: max-content; height: 0.75rem }
}
