.marks { pointer-events: none }
.seam { stroke: #8a7354; stroke-width: 0.3; stroke-dasharray: 0.1 0.9; stroke-linecap: round }
.tag rect { fill: #fffdf7; stroke: #8a7354; stroke-width: 0.15 }
.tag text { font-size: 2px; font-weight: 600; text-anchor: middle; fill: #3d2f21 }
.short rect { fill: #a3222f; stroke: #fffdf7 }
.short text { fill: white }

/* On a phone the cloth is small, and the tags have to stay legible. */
@media (width < 36rem) {
  .tag > * { scale: 1.55 }
}
