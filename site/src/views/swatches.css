.mistakes {
  display: grid;
  grid-template-columns: repeat(auto-fill, minmax(66px, 1fr));
  gap: 8px;
  margin: 0;
  padding: 0;
  list-style: none;
  font-size: 0.75rem;
  text-align: center;
}

.mistakes li { margin: 0; }
.mistakes svg { display: block; width: 100%; height: 32px; margin-bottom: 2px; border-radius: 4px; }
