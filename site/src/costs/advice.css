section { display: grid; gap: 6px; outline: none }
p { margin: 0 }

article {
  display: grid;
  grid-template-columns: 1fr auto;
  align-items: center;
  gap: 2px 8px;
  padding: 8px 10px 8px 12px;
  border-radius: var(--radius);
  background: color-mix(in srgb, var(--shallows) 60%, transparent);
  line-height: 1.35;
}
article p { grid-column: 1 / -1 }
b { display: block; color: var(--primary-text) }
.later { grid-column: 1 / -1; color: var(--waste); font-size: 0.8rem }
.less { color: var(--primary-text) }
.hint { padding-left: 10px; border-left: 3px solid var(--lake) }
