.hero {
  display: grid;
  grid-template-columns: repeat(auto-fit, minmax(min(24rem, 100%), 1fr));
  align-items: center;
  gap: 2rem 4rem;
  padding-top: clamp(0rem, 3vw, 3rem);
}

.pitch { display: grid; gap: 1.1rem }
.pitch > * { margin: 0 }
.pitch :global(button) { min-height: 2.6rem; padding-inline: 1.1rem }

h1 { font-size: clamp(2.2rem, 4.5vw, 3.4rem); line-height: 1.05 }

.lead { max-width: 34rem; color: var(--muted-foreground); font-size: 1.1rem; line-height: 1.55 }

.glimpse { display: grid; gap: 0.85rem }
.glimpse .panel { box-shadow: 0 12px 32px -16px rgb(0 0 0 / 25%) }

.lane { display: flex; align-items: end; padding-bottom: 0.35rem }
.lane small { width: 3.5rem; padding-bottom: 0.1rem }

.said { font: italic 1.1rem var(--font-serif) }
.said small { font: 0.8rem var(--font-sans); white-space: nowrap }
