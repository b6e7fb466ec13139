.swatch {
  display: inline-block;
  width: 0.8em;
  height: 0.8em;
  margin-right: 0.6em;
  border-radius: 50%;
  forced-color-adjust: none;
}
