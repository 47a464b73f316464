ul { display: grid; gap: 6px; margin: 10px 0 6px; padding: 0; list-style: none }
li { margin: 0 }

.arrival {
  display: grid;
  grid-template-columns: 1fr auto;
  gap: 0 6px;
  width: 100%;
  padding: 6px 10px;
  border: 1px solid var(--border);
  border-radius: var(--radius);
  background: var(--card);
  line-height: 1.3;
  text-align: start;
  overflow-wrap: anywhere;
}
.arrival:hover { border-color: var(--way) }
time { justify-self: end; font-variant-numeric: tabular-nums }
small { color: var(--muted-foreground); font-size: 0.75rem }
.picture { grid-column: 1 / -1; margin: -2px 0 2px }
.way { display: flex; align-items: center; justify-self: end; color: var(--way); font-weight: 600 }

.tray {
  display: block;
  width: 100%;
  padding: 1.25rem 0.75rem;
  border: 1px dashed var(--input);
  border-radius: var(--radius);
  color: var(--muted-foreground);
  text-align: center;
}
.send-back { border-color: var(--primary); color: var(--primary-text) }
.send-back:is(:hover, .aimed) { background: var(--primary); color: var(--primary-foreground) }
