@import "stet/look";

/* Everything round the glass is a neutral gray, since a tinted surround would shift its colors. */
@palette { color: #d3b86d; gray: neutral; buttons: ink }

:root {
  --font-heading: "Iowan Old Style", "Palatino Linotype", Palatino, Georgia, "Liberation Serif", serif;
  --font-size: 15px;
  --radius: 6px;
}

body { background: #141414; }

h1, h2, h3 { font-family: var(--font-heading); font-weight: 400; letter-spacing: 0; }
h1 { font-size: 1.45rem; font-style: italic; }
h2 { font-size: 2rem; line-height: 1.1; }
h3 { font-size: 1.3rem; }

h1, .panel p, .appendix > :is(h3, p) { margin-block: 0; }
h2:focus { outline: none; }
button.primary { min-height: 44px; }

/* The sun's rays reach past the page's edges, and mustn't make it scroll. */
.page { min-height: 100dvh; padding: 0 max(32px, 50% - 700px) 20px; overflow: clip; }

.masthead {
  position: relative;
  z-index: 1;
  display: flex;
  flex-wrap: wrap;
  align-items: center;
  justify-content: space-between;
  gap: 0 24px;
  min-height: 64px;
}

/* A large round picture, with a panel of words and controls beside it. */
.stage {
  display: grid;
  grid-template-columns: minmax(0, max(100dvh - 120px, 340px)) 390px;
  justify-content: space-evenly;
  align-items: center;
  gap: 40px;
}

.panel { position: relative; display: flex; flex-direction: column; gap: 14px; min-width: 0; }

.appendix {
  display: flex;
  flex-direction: column;
  gap: 12px;
  max-width: 1080px;
  margin: 36px auto 0;
}

.summary { font-size: 1.1rem; }
.caution { color: var(--muted-foreground); font: italic 1rem/1.35 var(--font-heading); }

.eyebrow {
  color: var(--muted-foreground);
  font-size: 0.75rem;
  letter-spacing: 0.12em;
  text-transform: uppercase;
}

@media (max-width: 820px) {
  h1 { font-size: 1.15rem; }
  h2 { font-size: 1.5rem; }
  .page { padding: 8px 12px 20px; }
  .masthead { justify-content: center; min-height: 0; margin-bottom: 8px; }
  .stage { grid-template-columns: minmax(0, 600px); gap: 12px; }
  .picture { width: min(100%, max(100dvh - 200px, 280px)); margin-inline: auto; }
}

/* The table's headings wrap on a phone, so that all six columns fit. */
@media (max-width: 820px) {
  .appendix :is(th, td) { padding-inline: 3px; }
  .appendix th, .appendix th button { height: auto; font-size: 0.72rem; white-space: normal; }
  .appendix th svg { display: none; }
}
