.gallery {
  display: grid;
  grid-template-columns: repeat(auto-fill, minmax(min(310px, 100%), 1fr));
  gap: 28px;
  margin: 0;
  padding: 0;
}

li { display: grid; grid-template-columns: 120px 1fr; align-items: start; gap: 16px; margin: 0; }
h4 { margin: 8px 0 0; font: 1.15rem var(--font-heading); }
p { margin: 0 0 8px; font-size: 0.85rem; }
.misplaced { opacity: 0.3; }
