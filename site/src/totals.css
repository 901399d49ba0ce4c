.total { --sign: #fffef6; --ink: #17566c }
.total.met { --sign: #17566c; --ink: white }
.total.missed { --sign: var(--alarm); --ink: white }

.lane { fill: white; opacity: 0.1 }
.bubble { fill: transparent; stroke: #d9f4ff; stroke-width: 1.5; opacity: 0.8; transition: fill 0.3s }
.met .bubble { fill: #d9f4ff }
.sign { fill: var(--sign); stroke: var(--ink); stroke-width: 1.5; stroke-linejoin: round; transition: fill 0.3s }
text { fill: var(--ink); font-size: 17px; font-weight: 800; text-anchor: middle }
