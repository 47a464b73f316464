.masthead, .briefing { display: flex; flex-wrap: wrap; align-items: center; justify-content: space-between; gap: 4px 24px }
.masthead { padding-top: 12px }
h1 { margin: 0; font-size: 1.7rem }
h1 em { color: var(--primary-text); font-weight: 400 }
.days { max-width: 100% }
.passed { display: inline-flex; color: var(--primary-text) }

.briefing { margin: 6px 0 10px }
.briefing p { margin: 0; font: italic 1.1rem / 1.3 var(--font-heading) }
.tools { display: flex; flex-wrap: wrap; gap: 4px }
.alert { margin: 0 0 10px }
