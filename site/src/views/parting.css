.ancestor {
  margin: 0;
  padding: 0.6rem 1rem;
  border-radius: 12px;
  background: linear-gradient(#fdf3d7, #d5ecef);
  color: #43392c;
  font: 1.1rem / 1.3 var(--font-heading);
  text-align: center;
}

.lines { display: grid; grid-template-columns: repeat(auto-fit, minmax(min(18rem, 100%), 1fr)); gap: 0 1rem; align-items: start; }
h3 { margin: 0.9rem 0 0.5rem; font: 700 1.05rem var(--font-heading); }
ol { margin: 0; padding: 0; list-style: none; }

/* A golden ribbon, like the map's, runs from each parent down to its duckling. */
.generation {
  --portrait: 2.5rem;
  display: grid;
  grid-template-columns: 3.1rem minmax(0, 1fr);
  gap: 0.5rem;
  margin: 0;
  padding-bottom: 0.7rem;
  background: linear-gradient(#f5bd2e 0 0) calc(1.55rem - 2.5px) 0 / 5px 100% no-repeat;
}

.generation.last { background: none; }

.cameo {
  display: grid;
  place-items: center;
  width: 3.1rem;
  height: 3.1rem;
  border: 2px solid #f5bd2e;
  border-radius: 50%;
  background: linear-gradient(#fdf3d7, #d5ecef 55%, #a0d8e4);
}

.generation > div { container-type: inline-size; display: grid; grid-template-columns: minmax(0, 1fr); gap: 2px; align-content: start; }
.generation :global(.tiles) { --tile: 9cqw; gap: 5px; padding: 4px 2px; }
.generation :global(.score) { --tile: 9cqw; justify-content: start; }
.generation p { display: flex; flex-wrap: wrap; align-items: baseline; column-gap: 0.5rem; margin: 0; line-height: 1.2; }
button { font-weight: 700; }
small { font-size: 0.8rem; line-height: 1.2; color: var(--muted-foreground); }
