.sunlit { --daylight: #fff8e2; --stone: #101010; display: block; width: 100%; overflow: visible; }

.bloom {
  filter: blur(34px) saturate(1.4);
  opacity: 0.42;
  animation: dawn 1.8s backwards;
  pointer-events: none;
}

.glass { stroke: #0b0b0b; stroke-width: 5; stroke-linejoin: round; }
.gleam { fill: url(#gleam); animation: dawn 0.7s backwards; }
.shadow { fill: #000; opacity: 0.5; animation: dawn 0.7s backwards; }

.label { animation: dawn 0.7s 1.1s backwards; }
.label rect { fill: #fff8e2; stroke: #0b0b0b; stroke-width: 2; }

.label text {
  fill: #000000a0;
  font: italic 24px var(--font-heading);
  text-anchor: middle;
  dominant-baseline: central;
}

.misplaced text { fill: #111; font: 700 24px var(--font-sans); }

.arrow {
  fill: none;
  stroke: #fff;
  stroke-width: 3.5;
  stroke-linecap: round;
  marker-end: url(#arrowhead);
  animation: dawn 0.7s 1.4s backwards;
}

/* An arrow that's asked for doesn't wait for the dawn. */
.tangled .arrow { animation: none; }

@keyframes dawn { from { opacity: 0; } }

@media (prefers-reduced-motion: reduce) {
  .bloom, .gleam, .shadow, .label, .arrow { animation: none; }
}
