#board { display: block; width: 100%; border-radius: var(--radius); box-shadow: 0 0 0 1px #0002, 0 6px 18px -8px #3a241066; user-select: none }
