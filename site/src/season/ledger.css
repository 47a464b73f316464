section {
  display: grid;
  grid-template-columns: minmax(0, 2fr) minmax(0, 1fr);
  gap: 20px 40px;
  margin-top: 32px;
  padding-top: 22px;
  border-top: 1px solid var(--border);
}
.accounts { display: grid; grid-template-columns: 100%; align-content: start; gap: 10px }
.accounts :global(:is(th, td)) { height: auto; padding-block: 4px }
p, figure { margin: 0 }
.over { color: var(--waste) }
.met { color: var(--primary-text); font-weight: 600 }

.sums { display: flex; flex-wrap: wrap; align-items: baseline; justify-content: space-between; gap: 0 20px }
b { font: 700 1.2rem / 1.3 var(--font-heading); font-variant-numeric: lining-nums; white-space: nowrap }
#season-verdict p {
  display: flex;
  align-items: center;
  gap: 8px;
  padding: 8px 10px;
  border-radius: var(--radius);
  background: var(--primary);
  color: var(--primary-foreground);
  font-weight: 600;
}

figure svg { width: 100%; margin-top: 10px; overflow: visible }
text { fill: var(--muted-foreground); font-size: 12px; text-anchor: middle }
.left { fill: currentColor; font-weight: 700 }
rect { fill: var(--lake) }
.over rect { fill: var(--waste) }
.pace { stroke: var(--foreground); stroke-dasharray: 4 3 }
.zero { stroke: var(--input) }

@media (width < 1160px) { section { grid-template-columns: 100% } }
@media (width < 640px) { .accounts :global(:is(th, td)) { padding-block: 0 } }
