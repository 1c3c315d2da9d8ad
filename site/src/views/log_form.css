.log { display: grid; grid-template-columns: minmax(0, 1fr); gap: 0.6rem; padding-top: 0.8rem; border-top: var(--stitch-line) }
.log > * { margin: 0 }
.skein-buttons, .buttons { display: flex; gap: 0.5rem }
.buttons .primary { flex: 1 }
.sitting { display: grid; grid-template-columns: 6rem minmax(0, 1fr); gap: 0.6rem }
input, select { width: 100%; min-width: 0 }
