header { display: flex; flex-wrap: wrap; align-items: center; gap: 0.4rem 0.6rem; margin: 0 }
header > hgroup { flex: 1 1 18rem }
h3 { margin: 0; font-size: 1.25rem }

.items { display: grid; grid-template-columns: repeat(auto-fill, minmax(min(28rem, 100%), 1fr)); gap: 1rem; align-items: start }
.item { display: grid; grid-template-columns: minmax(0, 1fr); gap: 0.8rem }
