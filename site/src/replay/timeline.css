.timeline { --track: 21px; display: flex; flex-wrap: wrap; gap: 6px 8px; padding: 8px 16px 4px 12px }
.controls { display: flex; align-items: center; gap: 12px; margin-right: 12px }
.controls button { width: 6rem }
time { font-size: 1.35rem; font-weight: 700; font-variant-numeric: tabular-nums }

small { color: var(--muted-foreground); font-size: 0.7rem }
.names small { display: block; line-height: var(--track); text-align: end }

.tracks { position: relative; flex: 1 1 240px; padding-bottom: 17px }
.tracks:has(:focus-visible) { outline: 2px solid var(--ring); outline-offset: 2px }
.tracks svg { position: relative; display: block; width: 100%; height: var(--track) }
.hour { position: absolute; inset-block: 0; display: flex; align-items: end; padding-left: 3px; border-left: 1px solid var(--border) }

.level { fill: var(--shallows) }
.stroke { fill: none; stroke: var(--way); stroke-width: 2.5; vector-effect: non-scaling-stroke }
.no-ship { stroke: var(--muted-foreground); stroke-dasharray: 3 3 }
.no-ship.from-lake { stroke: var(--waste) }

.playhead { position: absolute; inset-block: 0; width: 2px; margin-left: -1px; background: var(--foreground) }
.playhead::before { content: ""; position: absolute; top: -4px; left: -4px; padding: 5px; border-radius: 50%; background: inherit }

/* The slider takes the pointer and the keys, and the playhead is drawn in its place. */
input { position: absolute; inset: 0 -8px; width: auto; max-width: none; height: auto; margin: 0; opacity: 0; cursor: ew-resize }

@media (width < 640px) {
  .controls { flex: 100% }
  .tracks { flex-basis: 0 }
}
