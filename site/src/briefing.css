.briefing { display: flex; flex-wrap: wrap; align-items: center; justify-content: space-between; gap: 4px 24px; margin: 6px 0 10px }
.briefing p { margin: 0; font: italic 1.1rem / 1.3 var(--font-heading) }
.brief { display: flex; flex-wrap: wrap; align-items: center; gap: 2px 10px }
.tools { display: flex; flex-wrap: wrap; gap: 4px }
