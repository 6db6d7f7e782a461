/* The way out stays in view, however long a line is. */
header {
  position: sticky;
  top: 0;
  z-index: 1;
  display: flex;
  align-items: center;
  gap: 0.4rem;
  margin: 0;
  padding-block: 1.1rem 0.75rem;
  background: var(--sheet);
}

header button { flex: none; }
h2 { flex: 1; margin: 0; outline: none; }
p { margin: 0; }

/* The duck sits on the same water as in a courtship. */
.subject {
  --portrait: min(7rem, 22vw);
  --tile: min(1.6rem, 5.2vw);
  display: flex;
  align-items: center;
  gap: min(1rem, 2vw);
  padding: 0.75rem min(1rem, 2vw);
  border-radius: 12px;
  background: linear-gradient(#fdf3d7, #d5ecef 55%, #a0d8e4);
  color: #43392c;
}

.origin { margin-bottom: 0.4rem; font: 600 1.05rem / 1.3 var(--font-heading); }

.parents { display: grid; margin: 0; padding: 0; list-style: none; }

.parents li {
  container-type: inline-size;
  display: grid;
  grid-template-columns: minmax(0, 1fr);
  gap: 0.4rem;
  margin: 0.6rem 0 0;
  padding: 0.5rem min(0.75rem, 1.5vw);
  border: 1.5px solid var(--rule);
  border-radius: 12px;
}

.who { display: flex; align-items: center; gap: 0.5rem; line-height: 1.25; }
.who p { flex: 1; }
.who button { flex: none; }
