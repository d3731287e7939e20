.detours {
  display: grid;
  grid-template-columns: repeat(auto-fill, minmax(min(15rem, 100%), 1fr));
  gap: 0.6rem;
}

li {
  display: grid;
  align-content: start;
  gap: 0.2rem;
  margin: 0;
  padding: 0.8rem;
  border: 1px dashed var(--input);
  border-radius: var(--radius);
  break-inside: avoid;
}

strong { font: 700 1.3rem var(--font-serif) }

.during { padding-bottom: 0.4rem }

.folded { border: 0 }
