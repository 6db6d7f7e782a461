ol { display: grid; gap: 0.35rem; margin-top: 1rem; }
