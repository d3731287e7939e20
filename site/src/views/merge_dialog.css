.choice {
  display: grid;
  gap: 0.5rem;
  width: 100%;
  padding: 0.75rem;
  border: 1px solid var(--border);
  border-radius: var(--radius);
}

.merged { border-color: var(--primary); background: var(--selected) }
