.mistakes {
  display: grid;
  grid-template-columns: repeat(auto-fill, minmax(66px, 1fr));
  gap: 8px;
  margin: 0;
  padding: 0;
  list-style: none;
  font-size: 0.75rem;
  text-align: center;
}

.mistakes li { margin: 0; }
.mistakes svg { display: block; width: 100%; height: 32px; margin-bottom: 2px; border-radius: 4px; }
.mistakes button { display: block; width: 100%; padding: 0; font: inherit; text-align: center; }
.traced svg { outline: 2px solid #fff; }

/* On a phone they scroll sideways, so that the window and its arrows can stay in view. */
@media (max-width: 820px) {
  .traceable {
    grid-template: auto auto / none;
    grid-auto-flow: column;
    grid-auto-columns: 70px;
    padding: 4px;
    overflow-x: auto;
  }
}
