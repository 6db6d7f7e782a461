/* The key goes above the plot, so that the slider can lie right under it. */
figure { display: grid; margin: 0; }

/* It keeps to one line, or the slider would move while it's being dragged. */
figcaption { margin: 0; font-size: min(0.9rem, 3.4vw); font-weight: 600; color: inherit; text-align: start; }
svg { order: 1; width: 100%; overflow: visible; }

text { font-size: 10.5px; fill: var(--muted-foreground); }
.size, .last { text-anchor: end; }

.willing { fill: color-mix(in srgb, var(--accepted) 13%, transparent); }
.allowed { stroke: var(--accepted); stroke-dasharray: 4 3; }
.completed { stroke: var(--gold); stroke-width: 4; opacity: 0.6; }
.ring { fill: var(--sheet); stroke: var(--gold); stroke-width: 2.5; }
.shown { stroke: var(--past); stroke-width: 1.2; }

polyline { fill: none; stroke: var(--past); stroke-width: 2; stroke-linejoin: round; stroke-linecap: round; }
.dot { fill: var(--past); }
.here { fill: var(--sheet); stroke: var(--past); stroke-width: 2.5; }

.key { display: flex; flex-wrap: wrap; column-gap: 0.9rem; margin: 0 0 0.2rem; font-size: 0.78rem; color: var(--muted-foreground); }
.key span { display: flex; align-items: center; gap: 0.3rem; }
.key-allowed::before { content: ""; width: 1.1rem; border-top: 1.5px dashed var(--accepted); }
.key-ring::before { content: ""; width: 0.7rem; height: 0.7rem; box-sizing: border-box; border: 2.5px solid var(--gold); border-radius: 50%; }
