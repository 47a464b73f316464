.spot {
  --tone: var(--primary);
  position: absolute;
  inset: -1px;
  z-index: 2;
  display: grid;
  place-items: center;
  min-height: 0;
  padding: 0;
  border: 1px dashed var(--tone);
  border-radius: var(--radius);
  background: var(--background);
  color: var(--primary-text);
  font-size: 0.75rem;
  font-weight: 600;
  line-height: 1;
  pointer-events: auto;
}
.refused { --tone: var(--muted-foreground); color: var(--tone); font-weight: 400; cursor: not-allowed }
.spot:is(:hover, :focus-visible, .aimed) { border-style: solid; background: var(--tone); color: var(--primary-foreground) }
.refused:is(:hover, :focus-visible, .aimed) { --tone: var(--waste); color: var(--background) }

.home { position: absolute; inset: 0; pointer-events: none }

/* On a passage, the ships still show through, and the words sit in the corner. */
.spot.joins { place-content: start end; padding: 3px; background: none }
.joins span { padding: 5px 8px; border-radius: 5px; background: var(--card) }
.joins.refused { border-color: transparent }
.joins:is(:hover, :focus-visible, .aimed) { box-shadow: 0 0 0 2px var(--tone) }
.joins:is(:hover, :focus-visible, .aimed) span { background: var(--tone) }
