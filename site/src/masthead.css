.masthead { display: flex; flex-wrap: wrap; align-items: center; justify-content: space-between; gap: 4px 24px; padding-top: 12px }
h1 { margin: 0; font-size: 1.7rem }
h1 em { color: var(--primary-text); font-weight: 400 }
.days { flex-wrap: wrap; row-gap: 0; max-width: 100% }
.season-days { margin-top: 8px; padding-inline: 12px; border: 0; border-radius: var(--radius); background: var(--shallows) }
.passed { display: inline-flex; color: var(--primary-text) }

@media (width < 640px) {
  .season-days { column-gap: 10px; padding-inline: 8px }
  .season-days :global([role=tab]) { gap: 3px; font-size: 0.8rem }
}
