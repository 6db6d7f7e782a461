.tile {
  display: inline-grid;
  place-items: center;
  flex: none;
  width: var(--tile, 1.4rem);
  height: var(--tile, 1.4rem);
  border-radius: 28%;
  color: white;
}

.tile :global(svg) { width: 68%; height: 68%; stroke-width: 2.8; }
.bob { background: var(--bob); color: #3d2300; }
.whistle { background: var(--whistle); }
.splash { background: var(--splash); }

.tiles { display: flex; gap: 2px; }

.legend { --tile: 1.1rem; display: flex; gap: 0.6rem; margin: 0; font-size: 0.8rem; }
.legend > span { display: flex; align-items: center; gap: 0.25rem; color: var(--muted-foreground); }
