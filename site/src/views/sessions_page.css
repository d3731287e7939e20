.lanes { display: grid; gap: 0.15rem; width: 100%; border: 0; box-shadow: none }

.lanes :global([role="tab"]) {
  display: flex;
  align-items: center;
  gap: 0.75rem;
  width: 100%;
  height: auto;
  margin: 0;
  padding: 0.3rem 0.75rem 0.45rem;
  border: 0;
  border-radius: var(--radius);
  box-shadow: none;
}

.lanes :global([aria-selected="true"]) { background: var(--selected) }

.name {
  width: clamp(3rem, 9vw, 6rem);
  overflow: hidden;
  text-align: start;
  text-overflow: ellipsis;
  white-space: nowrap;
}

.length {
  min-width: 3.3rem;
  text-align: end;
  color: var(--muted-foreground);
  font-variant-numeric: tabular-nums;
  white-space: nowrap;
}

.details {
  display: grid;
  grid-template-columns: repeat(auto-fit, minmax(min(22rem, 100%), 1fr));
  align-items: start;
  gap: 1.25rem;
}

.standing { display: grid; flex: none; justify-items: end; gap: 0.15rem }

.path { color: var(--muted-foreground); font-size: 0.85rem; line-height: 1.9 }
