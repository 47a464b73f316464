/* It rides above the pointer, so as not to hide what the spot under it says. */
.carried {
  position: fixed;
  z-index: 10;
  display: flex;
  align-items: end;
  gap: 8px;
  width: max-content;
  translate: -50% calc(-100% - 14px);
  filter: drop-shadow(0 5px 4px #0005);
  pointer-events: none;
}
