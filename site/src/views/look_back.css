/* The past is an old photograph: faded, mounted in a frame, and dated in its corner. */
.picture { position: relative; container-type: inline-size; }
.picture :global(#land) { filter: sepia(0.38) brightness(0.95); }

.picture::after {
  content: "";
  position: absolute;
  inset: 0;
  border: 0.5cqw solid var(--past);
  border-radius: 18px;
  box-shadow: inset 0 0 6cqw rgb(110 70 20 / 0.35);
  pointer-events: none;
}

.stamp {
  position: absolute;
  inset: 0 auto auto 0;
  display: flex;
  align-items: center;
  gap: 0.4em;
  margin: 0;
  padding: 0.4em 0.9em 0.4em 0.7em;
  border-radius: 18px 0;
  background: var(--past);
  color: var(--sheet);
  font: 700 max(0.75rem, 2.3cqw) var(--font-heading);
}

.step h3 { margin: 0; font: 700 1.05rem var(--font-heading); }
p.muted { margin: 0; font-size: 0.85rem; }

/* Where the panel scrolls by itself, the way through the seasons stays in view. */
@media (width > 60rem) and (height > 42rem) {
  .when { position: sticky; top: -0.75rem; z-index: 1; margin-block: -0.75rem -0.4rem; padding-block: 0.75rem 0.4rem; background: var(--sheet); }
  aside { scroll-padding-block: 19rem 0.75rem; }
  .when :global(:is(button, input)) { scroll-margin-top: -19rem; }
}
