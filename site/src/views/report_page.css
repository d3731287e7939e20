.totals {
  display: grid;
  grid-template-columns: repeat(auto-fit, minmax(9.5rem, 1fr));
  gap: 0.85rem;
}

.totals .panel { gap: 0.15rem; padding-block: 1rem }

dt { color: var(--foreground); font-weight: 600 }

dd { margin: 0; font-size: 0.85rem }

.figure { color: var(--primary-text); font: 700 2.4rem / 1.1 var(--font-serif) }
