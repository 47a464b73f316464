.totals {
  display: grid;
  gap: 12px;
  padding: 14px 16px;
  border: 1px solid var(--border);
  border-radius: 12px;
  background: var(--card);
}
header { display: flex }
.total { display: flex; flex-wrap: wrap; align-content: start; align-items: baseline; justify-content: space-between }
h2 { font-size: 1rem }
p { margin: 0; color: var(--muted-foreground) }
b { color: var(--foreground); font: 700 1.7rem / 1.1 var(--font-heading); font-variant-numeric: lining-nums }
.over b, small { color: var(--waste) }
.standing { flex-basis: 100%; color: var(--muted-foreground) }

.gauge { width: 100%; height: 16px; overflow: visible }
rect { transition: width 0.3s, x 0.3s }
.track { fill: var(--border) }
.used { fill: var(--lake) }
#waiting .used { fill: #d9a441 }
.wasted { fill: var(--waste) }
line { stroke: var(--foreground); stroke-width: 2 }

#verdict { display: flex; align-items: center; gap: 8px; color: var(--foreground); font-weight: 600 }
#verdict.met { padding: 8px 10px; border-radius: var(--radius); background: var(--primary); color: var(--primary-foreground) }

@media (width < 1160px) {
  .totals { grid-template-columns: 1fr 1fr; gap: 2px 14px; padding: 8px 12px }
  h2 { flex-basis: 5.5rem; font-size: 0.9rem }
  b { font-size: 1.2rem }
  small { font-size: 0.7rem }
  header, #verdict, button { grid-column: 1 / -1 }
}
@media (width < 640px) { h2 { flex-basis: 100% } }
