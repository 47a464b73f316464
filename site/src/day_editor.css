/* It hangs from the top, so that the form stays put as ships are added below it. */
.editor { width: 40rem; max-width: calc(100vw - 24px); max-height: 88dvh; margin-top: 6dvh }
header { display: flex; align-items: center; justify-content: space-between }

.fields {
  display: grid;
  grid-template-columns: repeat(auto-fill, minmax(min(10rem, 45%), 1fr));
  align-items: end;
  gap: 12px;
  margin: 12px 0 0;
  padding-top: 12px;
  border-top: 1px solid var(--border);
}
.settings { grid-template-columns: 1fr 1fr }
.fields p { grid-column: 2 / -1; align-self: center; margin: 0 }
.fields .row, .fields .row + p { grid-column: 1 / -1 }
input, select { width: 100%; min-width: 0 }

.fleet { display: flex; flex-wrap: wrap; gap: 6px; margin: 14px 0 0; padding: 0; outline: none }
.fleet li { display: flex; align-items: center; margin: 0; padding-left: 10px; border: 1px solid; border-radius: var(--radius); color: var(--way) }
.fleet span { margin-right: 4px; overflow-wrap: anywhere }
.fleet [aria-current=true] { background: var(--secondary); box-shadow: 0 0 0 1px }

.refused-figures { display: grid; gap: 6px; margin-block: 12px }
.editor .refused-figures { position: sticky; bottom: 0; margin-bottom: 0; background: var(--popover) }
.refused-figures .alert { display: flex; align-items: center; justify-content: space-between; gap: 12px; margin: 0 }
.refused-figures p { margin: 0 }
