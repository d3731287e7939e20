.first-logged {
  display: flex;
  align-items: center;
  gap: 0.75rem;
  padding: 0.6rem 0.8rem;
  border-radius: var(--radius);
  background: var(--muted);
}

.first-logged p { display: grid; flex: 1; margin: 0 }
