.parade {
  --portrait: min(78%, 3.9rem);
  --tile: min(0.42rem, 0.9vw);
  display: flex;
  flex-wrap: wrap;
  justify-content: center;
  row-gap: 0.4rem;
  margin-bottom: 0.75rem;
  padding: 0;
  list-style: none;
}

li { position: relative; flex: 1 0 12.4%; max-width: 14.3%; display: grid; align-content: start; margin: 0; text-align: center; }
.double { flex: 2 0 24.8%; max-width: 28.6%; }

.sitters { display: grid; grid-auto-flow: column; grid-auto-columns: minmax(0, 1fr); }
.sitter { display: flex; flex-direction: column; align-items: center; gap: 3px; }
.sitter :global(.tiles) { gap: 1px; }
.sitter :global(svg) { display: none; }

/* Two ducks of one pond share a brace, and no heart, since they needn't be willing. */
.double small { margin: 2px 12% 0; border-top: 2px solid var(--rule); }
.bond { position: absolute; top: min(1.3rem, 2.5vw); left: 0; display: grid; translate: -50%; color: var(--gold); }
.bond :global(svg) { width: min(0.8rem, 2.2vw); height: min(0.8rem, 2.2vw); fill: currentColor; }

strong, small { font-size: min(0.72rem, 2.6vw); line-height: 1.2; }
