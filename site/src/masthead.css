.masthead, .briefing { display: flex; flex-wrap: wrap; align-items: center; justify-content: space-between; gap: 4px 24px }
.masthead { padding-top: 12px }
h1 { margin: 0; font-size: 1.7rem }
h1 em { color: var(--primary-text); font-weight: 400 }
.days { flex-wrap: wrap; row-gap: 0; max-width: 100% }
.season-days { margin-top: 8px; padding-inline: 12px; border: 0; border-radius: var(--radius); background: var(--shallows) }
.passed { display: inline-flex; color: var(--primary-text) }

.briefing { margin: 6px 0 10px }
.briefing p { margin: 0; font: italic 1.1rem / 1.3 var(--font-heading) }
.brief { display: flex; flex-wrap: wrap; align-items: center; gap: 2px 10px }
.whereabouts { padding: 1px 8px; border-radius: 5px; background: var(--secondary); font-size: 0.75rem; font-weight: 600 }
.in-season { background: var(--primary); color: var(--primary-foreground) }
.tools { display: flex; flex-wrap: wrap; gap: 4px }
.alert { margin: 0 0 10px }

@media (width < 640px) {
  .season-days { column-gap: 10px; padding-inline: 8px }
  .season-days :global([role=tab]) { gap: 3px; font-size: 0.8rem }
}
