.timeline { display: grid; gap: 0.3rem; }

/* The middle of its thumb lines up with the seasons in the chart above. */
input { width: calc(91.5% + 16px); margin: -0.4rem 0 0 calc(5.5% - 8px); }

.controls { display: flex; justify-content: center; gap: 0.4rem; }
.controls button { min-width: 3rem; }
.controls .play { min-width: 6rem; }
