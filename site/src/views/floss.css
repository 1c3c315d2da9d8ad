path { fill: none; stroke-linecap: round; stroke-linejoin: round }
.sketch { stroke-width: 0.2; opacity: 0.62 }
.thread-shadow { stroke-width: 0.86 }
.thread { stroke-width: 0.6 }
.thread-sheen { stroke-width: 0.17; stroke-dasharray: 0.7 0.55; opacity: 0.75 }
