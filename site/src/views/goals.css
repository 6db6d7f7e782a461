.goals { display: grid; grid-template-columns: repeat(3, 1fr); gap: 0.6rem; margin: 0; padding: 0; list-style: none; }

li {
  display: flex;
  align-items: center;
  gap: 0.6rem;
  margin: 0;
  padding: 0.55rem 0.8rem;
  border: 1px solid var(--rule);
  border-radius: 14px;
  background: var(--sheet);
  line-height: 1.3;
}

li div { display: grid; }
.tick { display: grid; color: var(--muted-foreground); }
.tick :global(svg) { width: 1.5rem; height: 1.5rem; }
.met { border-color: var(--accepted); }
.met .tick, .met strong { color: var(--accepted); }

@media (max-width: 36rem) {
  .goals { gap: 0.3rem; font-size: 0.75rem; }
  li small { font-size: 0.7rem; }
  li { flex-direction: column; gap: 0.1rem; padding: 0.35rem 0.2rem; text-align: center; }
  .tick :global(svg) { width: 1rem; height: 1rem; }
}
