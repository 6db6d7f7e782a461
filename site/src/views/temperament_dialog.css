.temperaments { display: grid; grid-template-columns: 1fr 1fr; gap: 0.5rem; }

.temperaments button {
  display: grid;
  place-content: start;
  gap: 0.1rem;
  padding: 0.7rem 0.9rem;
  border: 1.5px solid var(--rule);
  border-radius: 12px;
  text-align: start;
  cursor: pointer;
}

.temperaments button[aria-pressed="true"] { border-color: var(--gold); background: var(--chosen); }
strong { font: 700 1.15rem var(--font-heading); text-transform: capitalize; }
