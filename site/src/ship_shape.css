svg { display: block; width: 100%; overflow: visible }
.hull { fill: var(--way) }
.keel { fill: #3a2a2e; opacity: 0.55 }
.house { fill: #fffdf7; stroke: #7b8a92; stroke-width: 0.6 }
.windows { stroke: #35505e; stroke-width: 1.4; stroke-dasharray: 2.2 1.4 }
.crane { fill: none; stroke: #c99a2e; stroke-width: 1.6 }
.cargo-0 { fill: #e0a63c }
.cargo-1 { fill: #4d8f8b }
.cargo-2 { fill: #c9604a }
.cargo-3 { fill: #5d7fa6 }
