.arrows { pointer-events: none; fill: none; stroke-linecap: round; stroke-linejoin: round }

.arrow { --fill: #fffef6; --edge: #22352b }
.casing { stroke: var(--edge); stroke-width: 6 }
.shaft { stroke: var(--fill); stroke-width: 3.2 }
.head { fill: var(--fill); stroke: var(--edge); stroke-width: 1.4 }

.sighting { --fill: var(--sighting); --edge: var(--sighting-edge) }
.eye path { fill: #fffef6; stroke: var(--edge); stroke-width: 1.8 }
.eye circle { fill: var(--edge) }

[data-standing="ignored"] .shaft { stroke-dasharray: 2 7 }
.arrow[data-standing="red"] { --fill: var(--alarm); --edge: white; animation: flash 0.5s 3 }

@keyframes flash {
  50% { opacity: 0.35 }
}
