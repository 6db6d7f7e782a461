header { display: flex; align-items: center; justify-content: space-between; }

.entries { margin: 0; padding: 0; list-style: none; }

li { display: flex; align-items: center; gap: 0.6rem; margin: 0; padding: 0.4rem 0; border-top: 1px solid var(--rule); }
li div { flex: 1; display: grid; line-height: 1.3; }
li > :global(svg) { flex: none; color: #ec5f86; fill: currentColor; }
.refused > :global(svg) { color: var(--refused); stroke-width: 3.5; }
