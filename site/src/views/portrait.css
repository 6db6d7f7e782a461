canvas { flex: none; width: var(--portrait, 2.75rem); aspect-ratio: 60 / 42; }
