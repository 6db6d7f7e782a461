.map {
  position: relative;
  container-type: inline-size;
  aspect-ratio: 5 / 4;
  border-radius: 18px;
  overflow: hidden;
  background: #b5d388;
}

.map > :global(canvas) { position: absolute; inset: 0; width: 100%; height: 100%; }

.pin { position: absolute; display: flex; translate: -50% -50%; font-size: max(0.6rem, 1.75cqw); }

.pin button {
  display: flex;
  align-items: center;
  gap: 0.25em;
  padding: 0.25em min(0.75em, 1.2cqw);
  border-radius: 1em;
  font-size: inherit;
  font-weight: 600;
  white-space: nowrap;
  box-shadow: 0 1px 3px rgb(40 60 30 / 0.35);
  cursor: pointer;
}

.pin button:hover { scale: 1.06; }
.signpost { background: #fffaea; color: #43392c; }
.signpost[aria-pressed="true"] { background: #24503f; color: white; }

.pin .trail { padding-inline: 0.55em; border: 0.14em solid #fff8dc; }
.trail :global(svg) { width: 1em; height: 1em; stroke-width: 2.5; }
.linked { background: #f5bd2e; color: #43300a; }
.linked :global(svg) { fill: currentColor; }
.parted { background: #bb2f2a; color: white; }
