section { outline: none }
.offer { display: grid; place-items: center; min-height: 7.5rem; border: 1px dashed var(--input); border-radius: var(--radius) }
.choices { display: flex; flex-wrap: wrap; gap: 6px }

svg { width: 100%; overflow: visible }
text { fill: var(--muted-foreground); font-size: 12px }
.axes { fill: none; stroke: var(--input) }
.allowed { fill: var(--shallows) }
.limit { fill: var(--primary-text); font-weight: 700 }
polyline { fill: none; stroke: var(--primary); stroke-dasharray: 3 4 }
.best { fill: var(--primary-text) }
.leader { stroke: var(--primary-text); stroke-opacity: 0.6 }
.badge { fill: var(--primary) }
.rank { fill: var(--primary-foreground); font-weight: 700; dominant-baseline: central }
.own, .own-key { fill: none; stroke: #d9a441; stroke-width: 3 }
.own-label { fill: var(--foreground); font-weight: 700 }

@media (width < 640px) { text { font-size: 16px } }
