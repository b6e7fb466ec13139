#frame { display: block; width: 100%; outline: none; }

.socket { stroke: #0b0b0b; stroke-width: 4; stroke-linejoin: round; cursor: pointer; }
.socket.vacant { fill: #0b0b0b; }
.socket.anchor { cursor: not-allowed; }
.socket[aria-pressed="true"] { stroke: #fff; stroke-width: 8; }
.socket:focus { outline: none; }

.socket:focus-visible:not([aria-pressed="true"]) {
  stroke: #fff;
  stroke-width: 6;
  stroke-dasharray: 12 8;
}

.rivet { fill: #8a8a8a; stroke: #1a1a1a; stroke-width: 4; pointer-events: none; }

.crate {
  display: grid;
  grid-template-columns: repeat(6, 1fr);
  gap: 6px;
  padding: 10px;
  border: 5px solid #3b3b3b;
  border-radius: 6px;
  background: #242424;
}

.slot {
  display: block;
  height: clamp(40px, 6.8vh, 64px);
  min-width: 0;
  min-height: 0;
  padding: 0;
  overflow: hidden;
  border-radius: 50% 50% 4px 4px / 42% 42% 4px 4px;
  background: #151515;
}

.slot[aria-pressed="true"] { box-shadow: 0 0 0 2px #0b0b0b, 0 0 0 5px #fff; }

/* Chromium's forced darkening takes an <svg> of up to 64px for an icon, and recolors it whatever
   the color-scheme. So this one is large, and its slot crops it. */
.slot svg { display: block; width: 200px; max-width: none; height: 200px; }

#frame, .crate {
  user-select: none;
  -webkit-user-select: none;
  -webkit-tap-highlight-color: transparent;
}

/* One finger drags glass without scrolling, and two zoom. Browsers differ over touch-action on the
   shapes in an <svg>, so the whole frame has it. */
#frame, .slot:has(svg) { touch-action: pinch-zoom; }
.socket.lifted { fill: #0b0b0b; }
.slot.lifted svg { opacity: 0; }
.socket.target:not(.anchor) { stroke: #fff; stroke-width: 6; }
.slot.target { box-shadow: 0 0 0 2px #fff; }

@media (hover: hover) {
  .socket:hover:not(.anchor, .target, [aria-pressed="true"]) { stroke: #a0a0a0; }
}

@media (max-width: 820px) {
  .crate { grid-template-columns: repeat(10, 1fr); gap: 3px; padding: 4px; border-width: 3px; }
  .slot { height: clamp(40px, 9vw, 60px); }
}
