@import "stet/look";

@palette { color: #9c2b3a; gray: warm }

:root {
  --font-heading: "Iowan Old Style", "Palatino Linotype", Palatino, Georgia, serif;
  --radius: 8px;
  --paper: light-dark(#f8f4ec, #1c1815);
  --stitch-line: 1.5px dashed light-dark(#cdbb9c, #54483a);
}

html, body { background: var(--paper) }

/* A name may have no space to break at. A table scrolls by itself, or becomes cards that wrap. */
body { overflow-wrap: anywhere }
table { overflow-wrap: normal }
.badge { max-width: 100%; white-space: inherit }

h1, h2, h3 { font-family: var(--font-heading); letter-spacing: 0 }
h2 { font-size: 1.4rem }
h3 { font-size: 1.1rem }
dialog { width: min(32rem, 100vw - 2rem) }

.card { background: var(--card) }
.fields { display: grid; grid-template-columns: repeat(auto-fit, minmax(7rem, 1fr)); gap: 0.75rem; align-items: start }
.fields > label { min-width: 0; margin: 0 }
.fields input, .fields select { width: 100%; min-width: 0 }

/* A thread's color, wound as if on a card. */
.swatch {
  display: inline-block;
  flex: none;
  width: 0.95em;
  height: 0.95em;
  margin-inline-end: 0.45em;
  border-radius: 50%;
  vertical-align: -0.12em;
  background-image: repeating-linear-gradient(120deg, #fff3 0 1px, #0001 1px 3px);
  box-shadow: inset 0 0 0 1px #0003;
}

progress { width: 100%; height: 6px }

/* A table sits on a card, and takes its color. */
.ledger { --background: var(--card); padding: 0.85rem 1rem }
dialog footer .aside { margin-inline-end: auto }

/* Radio buttons that are drawn as a row of tiles. */
.tiles { display: grid; grid-template-columns: repeat(auto-fit, minmax(4.6rem, 1fr)); gap: 0.4rem; padding: 0; border: 0 }
.tiles input { position: absolute; inset: 0; width: 100%; height: 100%; margin: 0; opacity: 0; cursor: pointer }
.tiles .swatch { width: 2rem; height: 2rem; margin: 0 }

.tiles label {
  position: relative;
  display: flex;
  flex-direction: column;
  align-items: center;
  gap: 0.2rem;
  margin: 0;
  padding: 0.4rem 0.25rem;
  border: 1px solid var(--border);
  border-radius: var(--radius);
  font-size: 0.8rem;
  line-height: 1.2;
  text-align: center;
}

.tiles label:has(:checked) { border-color: var(--primary); box-shadow: 0 0 0 1px var(--primary) }
.tiles label:has(:focus-visible) { outline: 2px solid var(--ring); outline-offset: 2px }
