.tools { display: grid; gap: 10px; }
.hint { text-align: center; }

/* On a phone the crate comes straight after the frame, so that both fit on the screen. */
@media (max-width: 820px) {
  .tools { order: -1; }
}
