.parade {
  --portrait: 80%;
  --tile: min(0.48rem, 0.9vw);
  display: grid;
  grid-template-columns: repeat(7, minmax(0, 1fr));
  margin-bottom: 0.75rem;
  padding: 0;
  list-style: none;
}

.parade :global(.tiles) { gap: 1px; }
.parade :global(svg) { display: none; }
li { display: flex; gap: 3px; flex-direction: column; align-items: center; margin: 0; text-align: center; }
small { font-size: 0.72rem; line-height: 1.2; }
