header { display: flex; flex-wrap: wrap; align-items: center; gap: 0.4rem 0.6rem; margin: 0 }
header > hgroup { flex: 1 1 18rem }
h3 { flex: 1; margin: 0; font-size: 1.25rem }
h4 { margin: 0 }
.lot header small { flex: 1; overflow-wrap: normal }

.colors { display: grid; grid-template-columns: repeat(auto-fill, minmax(min(28rem, 100%), 1fr)); gap: 1rem; align-items: start }
.color { display: grid; grid-template-columns: minmax(0, 1fr); gap: 0.8rem }

.totals { display: flex; flex-wrap: wrap; gap: 0.5rem 1.75rem; margin: 0 }
.totals > div { display: block }
.totals dd { margin: 0; font-family: var(--font-heading); font-size: 1.3rem }
.short dt, .short dd { color: var(--destructive) }

.lot { padding-top: 0.6rem; border-top: var(--stitch-line) }
ul { display: grid; gap: 0.6rem; margin: 0.4rem 0 0; padding: 0; list-style: none }
