/* It stays in the window, however long the list of arrivals above it is. */
.offer {
  position: sticky;
  bottom: 0;
  display: flex;
  align-items: center;
  gap: 8px;
  padding-block: 6px;
  background: var(--background);
  color: var(--muted-foreground);
  font-size: 0.75rem;
  line-height: 1.25;
}
.offer button { flex: none }
.refused { color: var(--waste) }

#held-ships { margin-top: 10px }
h3 { margin: 0; color: var(--muted-foreground); font: 600 0.78rem / 1.3 var(--font-sans) }
ul { display: grid; gap: 4px; margin: 0; padding: 3px; list-style: none }
li { display: flex; align-items: center; justify-content: space-between; gap: 8px; margin: 0 }
b { color: var(--way) }

.held-mark { padding: 0 5px; border-radius: 4px; background: var(--way); color: var(--card); font-size: 0.68rem; font-weight: 600; white-space: nowrap }

/* On a small screen, the list is one more strip under the arrivals. The offer goes above them, so
   that it doesn't take the place of the ship that was just tapped. */
@media (width < 1160px) {
  .offer { position: static; order: -1; padding-top: 0 }
  #held-ships { display: flex; align-items: center; gap: 8px; margin-top: 2px }
  h3 { flex: 0 0 4rem }
  ul { display: flex; gap: 14px; overflow: auto; scrollbar-width: thin }
  li { flex: none }
}
