.carried {
  position: fixed;
  z-index: 10;
  width: 58px;
  height: 62px;
  translate: -50% -50%;
  border: 2px solid #0b0b0b;
  border-radius: 50% 50% 4px 4px / 42% 42% 4px 4px;
  pointer-events: none;
  forced-color-adjust: none;
}

/* A finger would hide a pane that was right under it. */
@media (pointer: coarse) {
  .carried { translate: -50% -110%; }
}
