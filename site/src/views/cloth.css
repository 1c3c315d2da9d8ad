/* The cloth stays linen in the dark, since thread colors are judged against it. */
.cloth {
  padding: 2.2%;
  border-radius: 6px;
  color: #4b3b2c;
  background:
    repeating-linear-gradient(0deg, #7a5c300d 0 1px, transparent 1px 3px),
    repeating-linear-gradient(90deg, #7a5c300d 0 1px, transparent 1px 4px),
    radial-gradient(ellipse at 40% 30%, #fbf6e9, #f0e6d0);
  box-shadow: 0 1px 2px #3a26101f, 0 10px 30px -12px #3a261059;
}

svg { display: block; width: 100%; outline: 1.5px dashed #b49b72; outline-offset: 3px; user-select: none }

.motif { cursor: pointer; outline: none }
.motif > g { pointer-events: none }
.reach { fill: transparent; stroke-width: 0.25; stroke-dasharray: 0.8 0.6 }
.motif:hover .reach { stroke: #b49b72 }
.motif:focus-visible .reach { stroke: #2b2118; stroke-width: 0.4 }

.hoop { filter: drop-shadow(0 0.3px 0.3px #4a301066) }
.outer-ring { fill: #fffcf3; stroke: #c9975a; stroke-width: 0.9 }
.inner-ring { fill: none; stroke: #e6c48f; stroke-width: 0.5 }
.hoop rect { fill: #b08d3c }
