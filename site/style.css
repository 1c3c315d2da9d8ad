@import "stet/look";

@palette { color: #9c2b3a; gray: warm }

:root {
  --font-heading: "Iowan Old Style", "Palatino Linotype", Palatino, Georgia, serif;
  --radius: 8px;
  --paper: light-dark(#f8f4ec, #1c1815);
  --stitch-line: 1.5px dashed light-dark(#cdbb9c, #54483a);
}

body { background: var(--paper) }
h1, h2, h3 { font-family: var(--font-heading); letter-spacing: 0 }
h2 { font-size: 1.4rem }
h3 { font-size: 1.1rem }
dialog { width: min(32rem, 100vw - 2rem) }

.card { background: var(--card) }
.fields { display: grid; grid-template-columns: repeat(auto-fit, minmax(7rem, 1fr)); gap: 0.75rem; align-items: start }
.fields > label { min-width: 0; margin: 0 }
.fields input, .fields select { width: 100%; min-width: 0 }

/* A thread's color, wound as if on a card. */
.swatch {
  display: inline-block;
  flex: none;
  width: 0.95em;
  height: 0.95em;
  margin-inline-end: 0.45em;
  border-radius: 50%;
  vertical-align: -0.12em;
  background-image: repeating-linear-gradient(120deg, #fff3 0 1px, #0001 1px 3px);
  box-shadow: inset 0 0 0 1px #0003;
}

progress { width: 100%; height: 6px }

/* A table sits on a card, and takes its color. */
.ledger { --background: var(--card); padding: 0.5rem 1rem }
dialog footer .aside { margin-inline-end: auto }
