/* These restyle the sortable board, by the sizes that lanes.css sets. */

/* The list runs on under the last spot, so that a whole passage can be dropped or clicked there. */
.passages { gap: 0; min-height: 0; padding: 0 0 calc(var(--last-spot-height) + 26px) }
.passages :global(.sortable-row) { display: block; padding: 0; border: 0; background: none; box-shadow: none }
.passages :global(.sortable-row:not(.lifted)) { position: relative }
.passages :global(.sortable-handle) {
  position: absolute;
  bottom: calc(var(--chamber-height) + 1px);
  left: 0;
  z-index: 1;
  width: 28px;
  min-width: 0;
  height: 30px;
  min-height: 0;
  margin: 0;
  padding: 6px 8px;
}
.grip { position: absolute; inset: -1px }
