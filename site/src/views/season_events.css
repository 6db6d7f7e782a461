.events h3 { margin: 0; font: 700 1.05rem var(--font-heading); }
.outcome { margin: 0; padding: 0; list-style: none; }

li { display: flex; align-items: center; gap: 0.6rem; margin: 0; padding: 0.3rem 0; border-top: 1px solid var(--rule); line-height: 1.3; }
li > :global(svg) { flex: none; color: var(--past); }
.made > :global(svg) { color: var(--accepted); }
.broken > :global(svg) { color: var(--refused); }
