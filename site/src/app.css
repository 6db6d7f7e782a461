/* The map is as large as fits the window, with room for the title above and the goals below. */
main {
  display: grid;
  grid-template-columns: minmax(0, max(34rem, (100dvh - 8.6rem) * 1.25)) 27rem;
  gap: 0.6rem 1rem;
  justify-content: center;
  padding: 0.6rem 1rem;
}

header {
  container-type: inline-size;
  grid-column: 1 / -1;
  display: flex;
  flex-wrap: wrap;
  align-items: center;
  gap: 0.25rem 1rem;
}

h1 { margin: 0; font-size: 1.7rem; }
.pairing { display: flex; align-items: center; gap: 0.5rem; }
.tools { display: flex; flex-wrap: wrap; margin-inline-start: auto; }

main > :global(.valley) { display: grid; gap: 0.6rem; align-content: start; }

/* The panel scrolls by itself, so the map always stays in view. */
main > :global(aside) {
  contain: size;
  min-height: min(100dvh - 4rem, 43rem);
  overflow-y: auto;
  display: flex;
  flex-direction: column;
  gap: 0.6rem;
  padding: 0.75rem 1rem;
  border: 1px solid var(--rule);
  border-radius: 18px;
  background: var(--sheet);
}

.alert { margin: 0; }

@container (max-width: 82rem) {
  button:not(#look-back) .label { display: none; }
}

@media (max-width: 70rem) {
  header { column-gap: 0.5rem; }
  .tools button { padding-inline: 0.55rem; }
}

@media (max-width: 60rem) {
  main { grid-template-columns: minmax(0, 44rem); padding: 0.5rem; }
  h1 { font-size: 1.4rem; }
  header { column-gap: 0.4rem; font-size: 0.8rem; }
  main > :global(aside) { contain: none; min-height: 0; padding: 0.75rem 0.6rem; }
}
