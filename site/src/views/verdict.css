.rays { position: relative; isolation: isolate; }
.rays, #score { scroll-margin-block: 4px; }

/* The window starts level with the score, so that both fit a short screen. It then stays in view
   while a long list of swatches scrolls by. */
@media (min-width: 821px) {
  .rays { position: sticky; top: 4px; align-self: start; max-width: calc(100dvh - 8px); }
}

/* Shafts of sunlight fan out behind the window. */
.rays::before {
  content: "";
  position: absolute;
  z-index: -1;
  inset: -16%;
  background: repeating-conic-gradient(#ffd98a30 0deg, #ffe3a8a0 3.75deg, #ffd98a30 7.5deg);
  mask: radial-gradient(closest-side, #000 68%, #0005 84%, transparent);
  pointer-events: none;
  animation: sunrise 2s backwards;
}

@keyframes sunrise { from { opacity: 0; scale: 0.8; rotate: -8deg; } }

@media (max-width: 820px) {
  .rays { max-width: calc(100dvh - 92px); } /* This leaves room for the score below. */
  .rays::before { inset: -7%; }
}

@media (prefers-reduced-motion: reduce) {
  .rays::before { animation: none; }
}

.next { display: grid; gap: 10px; padding-top: 16px; border-top: 1px solid var(--border); }
