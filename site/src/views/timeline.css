.timeline { display: grid; gap: 0.3rem; }
input { width: 100%; margin: 0; accent-color: var(--past); }

.controls { display: flex; justify-content: center; gap: 0.4rem; }
.controls button { min-width: 3rem; }
.controls .play { min-width: 6rem; }
