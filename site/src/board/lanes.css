.lane { --chamber-height: calc(50px + 2rem); --last-spot-height: 64px; min-width: 0 }

/* A gap is always there, so that nothing shifts under the pointer when a ship is picked up. */
.gap { position: relative; height: 20px; margin: 3px 0 }

.last-spot {
  position: relative;
  display: grid;
  place-items: center;
  height: var(--last-spot-height);
  margin-top: calc(-1 * var(--last-spot-height));
  border: 1px dashed var(--input);
  border-radius: var(--radius);
  color: var(--muted-foreground);
  pointer-events: none;
}

.lockage { display: flex; align-items: center; gap: 7px; height: 30px; margin: 0; padding: 0 9px }
.lockage > * { font-size: 0.82rem; white-space: nowrap }
.lockage time { font-variant-numeric: tabular-nums }
.lockage strong { color: var(--way, inherit); font-weight: 600 }
.spent { display: flex; align-items: center; gap: 3px; margin-inline-start: auto; font-weight: 600 }

.unloaded {
  --stripe: color-mix(in srgb, currentColor 10%, transparent);
  margin-bottom: 4px;
  border-radius: var(--radius);
  background: repeating-linear-gradient(135deg, var(--stripe) 0 6px, transparent 6px 12px);
  box-shadow: inset 0 0 0 1px var(--stripe);
  color: var(--muted-foreground);
}
.wasteful { color: var(--waste) }

.passage {
  position: relative;
  border: 1px solid var(--border);
  border-radius: var(--radius);
  background: var(--card);
}
.passage header { padding-left: 27px }

.chamber {
  position: relative;
  display: flex;
  gap: var(--clearance);
  height: var(--chamber-height);
  border-inline: 4px solid var(--gate);
  border-radius: 0 0 var(--radius) var(--radius);
  background: linear-gradient(transparent 41px, var(--shallows) 0);
}
.chamber::before { content: "" }
.from-sea .chamber { flex-direction: row-reverse }

.aboard { position: relative; container-type: inline-size; display: block; flex: none; padding: 0 0 4px; font-size: 0.75rem; line-height: 1.25; text-align: center }
.picture { display: flex; align-items: end; height: 48px }
.mark { position: absolute; top: 0; left: 50%; translate: -50% }
/* A length that doesn't fit wraps out of sight, since half of a number would mislead. */
.name { display: flex; flex-wrap: wrap; justify-content: center; gap: 0 0.3em; height: 1.25em; overflow: hidden }
.name strong { display: block; overflow: hidden; text-overflow: ellipsis; white-space: nowrap }
/* A wait's figure always shows whole. The word before it wraps out of sight, and then it shrinks. */
.aboard small {
  display: flex;
  flex-wrap: wrap;
  place-content: end center;
  gap: 0 0.3em;
  height: 1lh;
  overflow: hidden;
  color: inherit;
  font-size: min(0.7rem, 20cqw);
  white-space: nowrap;
}

.room {
  display: grid;
  flex: 1;
  place-content: center;
  min-width: 0;
  margin-top: 44px;
  color: var(--primary-text);
  font-size: 0.72rem;
  font-style: italic;
  line-height: 1.15;
  text-align: center;
}
