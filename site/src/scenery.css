.bank { fill: light-dark(#b9d58a, #2d4a2f) }
.shore { fill: light-dark(#ecdcaa, #6d6443) }
.water { fill: var(--water) }
.grid { stroke: white; stroke-opacity: 0.17 }
.index { fill: light-dark(#55733a, #86a77c); font-size: 11px; text-anchor: middle }

.stone { fill: #8b939b; stroke: #39424a; stroke-width: 1.5; stroke-linejoin: round }
.facet { fill: #b6bdc3 }
.crack { stroke: #69727b; stroke-width: 1.2 }

.stem { fill: none; stroke: light-dark(#5f8f3e, #5c8a4d); stroke-width: 1.8; stroke-linecap: round }
.cattail { stroke: #8a5a33; stroke-width: 4.5; stroke-linecap: round }

/* The petals are the round ends of five dashes that have no length. */
.petals { fill: #f6c344; stroke: #fffdf4; stroke-width: 4.6; stroke-dasharray: 0 4.02; stroke-linecap: round; paint-order: stroke }
