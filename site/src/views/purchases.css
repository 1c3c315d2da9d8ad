.purchase { display: grid; grid-template-columns: minmax(0, 1fr); gap: 0.35rem; padding-top: 0.6rem; border-top: var(--stitch-line) }
.line { display: flex; flex-wrap: wrap; align-items: center; gap: 0.25rem 0.75rem }
h4, p { margin: 0 }
p { flex: 1 1 10rem }
