/* widgets/toasts draws all of these elements, so each selector has to be global. */
:global(.toasts) { --toasts-inset: auto auto 1rem 1rem; }

/* A short window may have no place that's clear, so a tap goes through all but the ×. */
:global(.toasts), :global(.toast) { pointer-events: none; }
:global(.toast-dismiss) { pointer-events: auto; }

/* This is the button that `show` has to ask for. It would do no more than the × does. */
:global(.toast button:not(.toast-dismiss)) { display: none; }

/* Toasts move into any dialog that opens. The reminder is about the panel, and would be in the way. */
:global(dialog .toast) { display: none; }

/* The advice is between the map and the choices, so the reminder lies there, or as near as the
   window allows. */
@media (max-width: 60rem) {
  :global(.toasts) {
    --toasts-inset: clamp(0.5rem, var(--anchor-top), 100dvh - 5rem) 0 auto;
    width: min(100% - 1rem, 44rem);
    max-width: none;
    margin-inline: auto;
  }
}
