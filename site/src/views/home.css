.hero {
  display: grid;
  grid-template-columns: repeat(auto-fit, minmax(min(24rem, 100%), 1fr));
  align-items: center;
  gap: 2rem 4rem;
  padding-block: clamp(0.5rem, 6vh, 4rem);
}

.pitch { display: grid; gap: 1.1rem }

h1 { font-size: clamp(2.2rem, 4.5vw, 3.4rem); line-height: 1.05 }

.lead { max-width: 34rem; color: var(--muted-foreground); font-size: 1.1rem; line-height: 1.55 }
