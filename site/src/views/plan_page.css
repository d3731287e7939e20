.plan { display: grid; grid-template-columns: 2fr 1fr; align-items: start; gap: 1.25rem }

.task { display: grid; flex: 1; gap: 0.25rem; padding-block: 0.4rem }

.screen { flex: 1 }

.route { color: var(--primary-text); font-size: 0.85rem; font-weight: 600 }

@media (max-width: 56rem) {
  .plan { grid-template-columns: 1fr }
}
