.mixups { margin: 0; padding: 0; }

li {
  display: grid;
  grid-template-columns: auto 1fr auto;
  align-items: center;
  gap: 12px;
  min-height: 60px;
  margin: 0;
  padding: 8px 0;
  border-bottom: 1px solid var(--border);
}

li p { margin: 0; }
.hues { display: flex; overflow: hidden; border-radius: 4px; }
.hues i { width: 28px; height: 32px; forced-color-adjust: none; }
.more { align-self: start; }
button { min-height: 44px; }
