section { --gap: 0.7rem }
header { display: flex; flex-wrap: wrap; align-items: center; justify-content: start; gap: 0.25rem; margin: 0 }
header :global(.standing) { margin-inline-start: auto }
h2 { flex: 0 1 auto; margin: 0 }
.figures { display: flex; justify-content: space-between; margin: 0; font-variant-numeric: tabular-nums }
