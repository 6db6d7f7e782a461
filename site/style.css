@import "stet/look";

@palette { color: #2f7357; gray: warm }

:root {
  --font-heading: "Iowan Old Style", "Palatino Linotype", Palatino, Georgia, serif;
  --radius: 10px;
  --paper: light-dark(#f7f1e1, #1a1f1b);
  --sheet: light-dark(#fffdf6, #242b26);
  --rule: light-dark(#e4dbc3, #3b453e);
  --chosen: light-dark(#fdf0c4, #4a4122);
  --gold: #e0a416;
  --past: light-dark(#7a5226, #d9b380);
  --refused: light-dark(#bb2f2a, #ff958c);
  --accepted: light-dark(#26694e, #84d6ae);

  /* src/art/plumage.stet gives the moves these same colors. */
  --bob: rgb(232 141 18);
  --whistle: rgb(146 80 200);
  --splash: rgb(10 138 150);
}

html, body { background: var(--paper); }
h2 { font-family: var(--font-heading); }

/* A step of the season, in the side panel. */
.step { display: grid; grid-template-columns: minmax(0, 1fr); gap: 0.5rem; }
.step > header { display: flex; flex-wrap: wrap; align-items: center; justify-content: space-between; }
.step h2 { margin: 0; font-size: 1.3rem; outline: none; }
.step h3 { margin: 0.6rem 0 0; font-size: 0.9rem; }
.step > :is(p, ol) { margin: 0; }

/* On a short screen, the button that ends the step stays in view. */
.step > footer { position: sticky; bottom: 0; display: flex; gap: 0.5rem; background: var(--sheet); }
.step > footer .primary { flex: 1; }

/* So any other button that takes the focus has to scroll clear of it, with room for its ring. */
.step:has(> footer) > :not(footer) button { scroll-margin-block: 0.5rem 3.5rem; }

/* Stet's look keeps a high-contrast theme from replacing the colors of a pressed button. So whatever
   is chosen drops its own, in any view, and takes the theme's pair for a selection. */
@media (forced-colors: active) {
  [aria-pressed="true"] {
    border-color: ButtonText !important;
    outline-color: ButtonText !important;
    background: Highlight !important;
    color: HighlightText !important;
    box-shadow: none !important;
  }

  [aria-pressed="true"] * { forced-color-adjust: none; background: none !important; color: inherit !important; }
}

dialog { background: var(--sheet); }
dialog.roomy { width: 40rem; }
dialog.kinship { width: 44rem; padding-top: 0; scroll-padding-top: 6rem; }
dialog.roomy h2 { font-size: 1.5rem; }
