.lost {
  width: fit-content;
  margin: 0 auto 6px;
  padding: 3px 12px;
  border: 1px solid var(--muted-foreground);
  border-radius: var(--radius);
  font-size: 0.9rem;
  text-align: center;
  text-wrap: balance;
}

.tools { display: grid; gap: 10px; }
.hint { margin: 0; font-size: 0.9rem; text-align: center; white-space: nowrap; }
.actions { display: grid; grid-template-columns: auto 1fr; gap: 8px; }
.actions button { min-height: 44px; }
.sliding { justify-self: center; }

/* The switch is near the glass, so it's gray like the rest of the surround. */
@media (forced-colors: none) {
  .sliding input:checked { background-color: var(--foreground); }
}

/* On a short screen the switch's room comes out of the gaps, so that the frame isn't pushed down. */
@media (min-width: 821px) and (max-height: 760px) {
  .panel:has(.tools) { gap: 8px; }
  .tools { gap: 5px; }
}

/* On a phone the crate comes straight after the frame, so that both fit on the screen. There's room
   below for the guide or the buttons, and the guide has it while neither button can be pressed. The
   switch stays last, so that it pushes nothing off the first screen. */
@media (max-width: 820px) {
  .panel { gap: 10px; }
  .tools { display: contents; }
  .tray, .hint, .actions { order: -2; }
  .panel .hint { margin-block: -4px; }
  .guide { order: -1; font-size: 0.85rem; line-height: 1.2; text-align: center; overflow-anchor: none; }
  .actions:not(:has(:enabled)) { order: -1; }
  .sliding { align-self: center; padding-block: 10px; }
}
