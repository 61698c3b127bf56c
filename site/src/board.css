#board { display: block; width: 100%; border-radius: var(--radius); box-shadow: 0 0 0 1px #0002, 0 6px 18px -8px #3a241066; user-select: none }
#board { touch-action: none; cursor: crosshair }
#board:not(.drawing) :global(.awning) { cursor: grab }
#board:not(.drawing) :global(.awning:active) { cursor: grabbing }

/* While the train runs, the cloth turns solid and the working lines fade. */
.on-show { --cloth-opacity: 0.94; --guide-opacity: 0 }

/* Sending the train scrolls to the board, and here that takes in the verdict's place above it. */
@variant upright {
  #board { scroll-margin-top: 4rem }
}
