.titled { width: min(var(--dialog-width), 100vw - 1.5rem); max-width: none }
header { display: flex; align-items: center; justify-content: space-between }
h2 { margin: 0; font: 700 1.4rem var(--font-heading) }
