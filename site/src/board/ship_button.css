.ship { cursor: grab; user-select: none; -webkit-touch-callout: none }
.ship[aria-pressed="true"] { outline: 2px solid var(--way); outline-offset: 1px }
