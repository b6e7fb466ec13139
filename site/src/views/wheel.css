.wheel { display: block; width: 100%; overflow: visible; }

text { fill: var(--muted-foreground); text-anchor: middle; dominant-baseline: central; }
.family { fill: var(--foreground); font: 28px var(--font-heading); }
.caveat { font: italic 28px var(--font-heading); }
.step { font-size: 26px; }

.cell { stroke: #141414; stroke-width: 2; }
.untried { opacity: 0.13; }
.mixed-hue { fill: url(#hatching); stroke: #fff; stroke-width: 3; stroke-linejoin: round; }
.mixed-lightness { fill: #141414; }
.outline { fill: none; stroke: #fff; stroke-width: 3; stroke-linejoin: round; }
.tick { fill: none; stroke: #141414; stroke-width: 3; stroke-linecap: round; stroke-linejoin: round; }

.legend {
  display: grid;
  grid-template-columns: auto auto;
  gap: 8px;
  margin: 0;
  padding: 0;
  font-size: 0.85rem;
}

.legend li { display: flex; align-items: center; gap: 8px; margin: 0; }
.legend i { flex: none; width: 22px; height: 22px; border-radius: 3px; background-color: #5abfad; }
.dotted { background-image: radial-gradient(#141414 4px, transparent 5px); }
.ticked { border: 2px solid #fff; }
.ticked svg { display: block; width: 100%; height: 100%; }

.hatched {
  border: 2px solid #fff;
  background-image: repeating-linear-gradient(-45deg, #141414 0 4px, transparent 4px 6px);
}

/* A high-contrast theme replaces the page's background, and would blank the key. */
@media (forced-colors: active) {
  text, .family { fill: CanvasText; }
  .legend i { forced-color-adjust: none; }
}
