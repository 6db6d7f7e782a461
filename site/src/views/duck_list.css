.ducks { display: grid; gap: 3px; }
.yardstick { margin: 0 2.8rem 0 0; font-size: 0.78rem; text-align: end; color: var(--muted-foreground); }

.line { display: grid; grid-template-columns: minmax(0, 1fr) 2rem; gap: 2px; }
.family { display: grid; place-items: center; min-height: 1.5rem; border-radius: 10px; color: var(--past); cursor: pointer; }
.family:hover { background: var(--chosen); }

.duck, .parent {
  display: flex;
  align-items: center;
  gap: 0.4rem;
  padding: 2px 0.6rem 2px 0.4rem;
  border: 1.5px solid var(--rule);
  border-radius: 10px;
  text-align: start;
}

.parent { padding-block: 0; border-color: transparent; }
.parent small { flex: none; width: var(--portrait, 2.75rem); }

button.duck { cursor: pointer; }
button.duck:hover { border-color: var(--gold); }
button.duck[aria-pressed="true"] { border-color: var(--gold); background: var(--chosen); box-shadow: inset 4px 0 var(--gold); }

.name { flex: none; width: 4.4rem; font-weight: 600; }
.about { flex: 1; display: flex; align-items: center; justify-content: space-between; }
.apart { font-weight: 700; }

@media (max-width: 26rem) {
  .duck, .parent { --tile: min(1.15rem, 4.1vw); --portrait: 2.3rem; gap: 0.25rem; padding-inline: 0.3rem; }
  .name { width: 17vw; font-size: 0.85rem; }
  .parent small { font-size: 0.7rem; }
  .duck { padding-block: 5px; }
}
