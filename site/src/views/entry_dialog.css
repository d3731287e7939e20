.first-logged {
  display: flex;
  align-items: center;
  gap: 0.75rem;
  padding: 0.6rem 0.8rem;
  border: 1px dashed var(--input);
  border-radius: var(--radius);
}

.first-logged p { display: grid; flex: 1; margin: 0 }
