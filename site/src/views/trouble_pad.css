.signs, .problems { display: grid; gap: 0.5rem }

.signs { grid-template-columns: repeat(4, 1fr) }
.signs .pad { padding-inline: 0.15rem; font-size: 0.82rem; white-space: nowrap }

.problems { grid-template-columns: repeat(auto-fill, minmax(11.5rem, 1fr)) }

.problem {
  flex-direction: column;
  align-items: start;
  gap: 0.15rem;
  padding-inline: 0.65rem;
  text-align: start;
}
.problem small { color: var(--muted-foreground); font-weight: 400 }

.here { border-color: var(--trouble); background: var(--destructive-soft) }

/* Once there are too many to see at once, those of the current screen come first. */
.problems:has(> :nth-child(9)) .here { order: -1 }

.met { color: var(--destructive) }

.inline-form > * { min-height: 2.6rem }
