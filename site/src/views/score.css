.score { --tile: 6.2cqw; display: flex; justify-content: center; gap: 0.4rem; }

.dancers {
  display: grid;
  grid-template-rows: var(--tile) var(--tile);
  gap: 3px;
  align-items: center;
  padding-top: 4px;
  font-size: 0.85rem;
  font-weight: 600;
  text-align: end;
  white-space: nowrap;
}

ol { display: flex; flex-wrap: wrap; gap: 1px; margin: 0; padding: 0; list-style: none; }

li {
  display: grid;
  gap: 3px;
  align-content: start;
  justify-items: center;
  margin: 0;
  padding: 3px 2px 1px;
  border: 1px solid transparent;
  border-radius: 8px;
}

li small { font-size: clamp(0.55rem, 2.3cqw, 0.68rem); line-height: 1.2; letter-spacing: -0.03em; color: var(--refused); }
.different { border-color: var(--refused); background: color-mix(in srgb, var(--refused) 9%, transparent); }
.playing { background: var(--chosen); box-shadow: 0 0 0 2px var(--gold); }
.rest { width: var(--tile); height: var(--tile); border: 1.5px dashed var(--refused); border-radius: 28%; }

/* On a phone the marks run downward, so that only the longest dances need a second row. */
@container (max-width: 23rem) {
  li { padding: 3px 1px; }
  li small { writing-mode: vertical-rl; font-size: 0.68rem; }
}

/* With no names beside it, a single routine has room for level marks in a narrower space. */
@container (min-width: 15rem) {
  li small.level { writing-mode: horizontal-tb; font-size: 0.58rem; }
}
