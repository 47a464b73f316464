.queue { position: sticky; top: 12px; display: flex; flex-direction: column; max-height: calc(100dvh - 24px) }
ul { display: grid; gap: 6px; margin: 6px -4px 2px; padding: 4px; overflow: auto; list-style: none; scrollbar-width: thin }
li { margin: 0 }

.arrival {
  position: relative;
  display: grid;
  grid-template-columns: 1fr auto;
  gap: 0 6px;
  width: 100%;
  padding: 6px 10px;
  border: 1px solid var(--border);
  border-radius: var(--radius);
  background: var(--card);
  line-height: 1.3;
  text-align: start;
  overflow-wrap: anywhere;
}
.arrival:hover { border-color: var(--way) }
time { justify-self: end; font-variant-numeric: tabular-nums }
small { color: var(--muted-foreground); font-size: 0.75rem }
.picture { grid-column: 1 / -1; margin: 0 0 2px }
.mark { position: absolute; top: 26px; right: 10px }
.way { display: flex; align-items: center; justify-self: end; color: var(--way); font-weight: 600 }

.tray {
  display: block;
  width: 100%;
  padding: 1.25rem 0.75rem;
  border: 1px dashed var(--input);
  border-radius: var(--radius);
  color: var(--muted-foreground);
  text-align: center;
}
.send-back { border-color: var(--primary); color: var(--primary-text) }
.target { position: sticky; bottom: 0; background: var(--background) }
.send-back:is(:hover, .aimed) { background: var(--primary); color: var(--primary-foreground) }
.send-back + .tray { display: none }

/* On a small screen, the arrivals are a strip along the bottom. */
@media (width < 1160px) {
  header { display: flex; align-items: baseline; gap: 10px }
  ul { grid-auto-columns: 12.75rem; grid-auto-flow: column; margin-top: 0 }
  .tray { padding: 0.5rem }

  /* In a drag this lies over the strip, which would otherwise grow and come under the pointer. */
  .target { position: absolute; inset: 0; z-index: 1; height: auto; box-shadow: -4px 0 var(--background), 4px 0 var(--background) }
  .target + .tray { display: block }
}
