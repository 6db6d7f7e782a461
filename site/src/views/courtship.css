.courtship { display: grid; grid-template-columns: minmax(0, 1fr); gap: 0.4rem; container-type: inline-size; }

.stage { position: relative; }
canvas { display: block; width: 100%; aspect-ratio: 400 / 128; border-radius: 12px; background: #c2e9e8; }

.again {
  position: absolute;
  inset: auto 0.35rem 0.35rem auto;
  display: grid;
  place-items: center;
  width: 2rem;
  height: 2rem;
  border-radius: 50%;
  background: #fffdf6;
  color: #43392c;
  cursor: pointer;
}

.verdict { margin: 0; text-align: center; }
.verdict strong { color: var(--refused); }
.willing strong { color: var(--accepted); }

.kin { display: flex; flex-wrap: wrap; justify-content: center; }
.kin button { padding-inline: 0.45rem; color: var(--past); }
