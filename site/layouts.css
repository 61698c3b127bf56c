/* The page's layouts. Any style sheet can have rules for one, as in `@variant sideways { … }`.

   The build turns those into plain media queries, by way of Tailwind. The page uses nothing else of
   Tailwind's, so this imports only its theme, and empties that. */
@import "tailwindcss/theme.css";
@theme { --*: initial }

/* The list is under the board, unless the window is also sideways. */
@custom-variant narrow (@media (max-width: 56rem));

/* A phone or a tablet that's held upright. */
@custom-variant upright { @variant narrow { @media (orientation: portrait) { @slot } } }

/* A phone that's held sideways. */
@custom-variant sideways (@media (orientation: landscape) and (max-width: 1000px) and (max-height: 480px));

/* A phone, whichever way it's held. */
@custom-variant phone { @variant upright { @slot } @variant sideways { @slot } }
