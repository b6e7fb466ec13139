li + li { margin-top: 8px; }
