@import "stet/look";

@palette { color: #0f766e; gray: warm }

:root {
  --radius: 8px;
  --font-heading: "Iowan Old Style", "Palatino Linotype", Charter, Georgia, serif;
  --background: light-dark(#f7f3ea, #12191d);
  --card: light-dark(#fffefb, #1b252b);
  --popover: var(--card);
  --secondary: light-dark(#efeadd, #243037);
  --border: light-dark(#e2dbcc, #2f3d45);
  --lake: light-dark(#2fa79b, #2a9188);
  --sea: light-dark(#2f6fa3, #275c8a);
  --shallows: light-dark(#cfebe6, #1c4546);
  --gate: light-dark(#44525a, #8798a1);
  --waste: light-dark(#b3243c, #ff8d9b);
}

/* A ship and its passage have the color of the way that they're going. */
.from-sea { --way: light-dark(#b4530f, #f0a060) }
.from-lake { --way: light-dark(#3d479e, #9fa9f5) }

.page { max-width: 1500px; margin: 0 auto; padding: 0 24px 48px }
.day { margin: 0; padding: 0 }

h2 { margin: 0; font: 700 1.15rem / 1.3 var(--font-heading) }

.replay {
  margin-bottom: 18px;
  overflow: hidden;
  border: 1px solid var(--border);
  border-radius: 12px;
  background: var(--card);
}
.pictures { display: grid; grid-template-columns: 1fr 1fr; gap: 3px }

.board { display: grid; grid-template-columns: 208px 33fr 40fr 280px; gap: 20px }
.costs { position: sticky; top: 12px; display: grid; gap: 18px; align-self: start }
.column-head p { margin: 0; color: var(--muted-foreground); font-size: 0.78rem }

.review {
  display: grid;
  grid-template-columns: 1fr 1fr;
  gap: 28px 40px;
  margin-top: 32px;
  padding-top: 22px;
  border-top: 1px solid var(--border);
}
.review > section { display: grid; grid-template-columns: 100%; align-content: start; gap: 10px; min-width: 0 }
.review :is(th, td) { height: auto; padding-block: 4px }

@media (width < 1160px) {
  html { scroll-padding-block: 12.5rem 9rem }
  html:has(#hold-over, #held-ships) { scroll-padding-bottom: 15rem }
  .board { display: flex; flex-wrap: wrap }
  .costs { display: contents }
  .totals { position: sticky; top: 0; z-index: 4; flex: 100%; order: -1 }
  #lane-narrow { flex: 33 1 290px }
  #lane-wide { flex: 40 1 350px }
  #arrivals {
    position: sticky;
    bottom: 0;
    z-index: 3;
    flex: 100%;
    order: 1;
    min-width: 0;
    padding: 6px 0;
    border-top: 1px solid var(--border);
    background: var(--background);
  }
  #advice { flex: 100%; order: 2 }
}

@media (width < 640px) {
  .page { padding-inline: 12px }
  .pictures, .review { grid-template-columns: 100% }
  .review :is(th, td) { padding-inline: 4px }
}

/* A phone on its side has no room for anything to stay in view. */
@media (height < 520px) {
  .totals, #arrivals { position: static }
}
