.destinations { display: grid; grid-auto-flow: column; grid-auto-columns: 1fr; gap: 4px; }

.destinations button {
  display: grid;
  padding: 0.35rem 0.2rem;
  border: 1.5px solid var(--rule);
  border-radius: 10px;
  font-weight: 600;
  line-height: 1.25;
  text-align: center;
  cursor: pointer;
}

.destinations small { font-weight: 400; color: inherit; }
.destinations [aria-pressed="true"] { border-color: #24503f; background: #24503f; color: white; }

/* It keeps room for two lines, so the buttons below don't jump as it changes. */
.forecast { min-height: 2lh; }
