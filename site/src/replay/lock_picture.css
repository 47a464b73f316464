figure {
  position: relative;
  margin: 0;
  background: linear-gradient(light-dark(#c5e1ee, #14243c), light-dark(#fbf0d9, #4a4a5e) 65%);
}
svg { display: block; width: 100% }
figcaption { position: absolute; inset: 8px 12px auto; display: flex; gap: 10px; margin: 0; color: var(--foreground); font-size: 0.85rem }
strong { white-space: nowrap }
text { fill: #fff; font-size: 13px; font-weight: 700; letter-spacing: 3px }

.cloud { fill: light-dark(#fffc, #fff2) }

/* The hills turn brown as the season goes on. */
.far-hills, .near-hills { fill: color-mix(in oklab, light-dark(#cfa862, #6b5632) var(--dryness), light-dark(#7fae78, #2f5540)); transition: fill 1s }
.far-hills { opacity: 0.45 }

.far-sea { fill: light-dark(#9cc3de, #2c4a66) }
.far-lake { fill: light-dark(#a2dbd1, #2d6562) }
.water { fill: var(--lake); opacity: 0.82 }
.sea { fill: var(--sea) }
.plume { fill: #6fe0cf }

.wall { fill: light-dark(#d9d3c4, #6a7175) }
.joint { stroke: #0002 }
.house { fill: light-dark(#fffaf0, #b9b6ac) }
.roof { fill: #b5553a }
.windows { stroke: light-dark(#4a6573, #ffd97a); stroke-width: 6; stroke-dasharray: 5 4.5 }
.gate { fill: light-dark(#2f3b42, #10171b) }
.ground { fill: light-dark(#8b7e6b, #3b3731) }

.culvert, .flow { fill: none; stroke: #0004; stroke-width: 9 }
.flow { stroke: #6fe0cf; stroke-width: 5; stroke-dasharray: 16 8 }

@media (width < 900px) {
  figure { padding-top: 12px }
  figcaption { inset: 4px 8px auto; font-size: 0.75rem }
}
