/* Against the sun, --stone is darker, and --daylight shows through the small holes. */
.rim { fill: #3b3b3b; stroke: #3b3b3b; stroke-width: 22; }

.beads {
  fill: none;
  stroke: #5c5c5c;
  stroke-width: 10;
  stroke-dasharray: 0 1;
  stroke-linecap: round;
}

.slab { fill: var(--stone, #2b2b2b); stroke: #555; stroke-width: 5; }
.roundel { fill: var(--stone, #303030); stroke: #505050; stroke-width: 7; }
.molding { fill: #0b0b0b; stroke: #505050; stroke-width: 13; stroke-linejoin: round; }
.eyelet { fill: var(--daylight, #1d1d1d); stroke: #505050; stroke-width: 4; }
.keystone { fill: #505050; stroke: #2b2b2b; stroke-width: 3; }

.chevron {
  fill: none;
  stroke: #d0d0d0;
  stroke-width: 6;
  stroke-linecap: round;
  stroke-linejoin: round;
}
