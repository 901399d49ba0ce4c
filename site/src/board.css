#pond { display: block; width: 100%; user-select: none; -webkit-user-select: none; -webkit-tap-highlight-color: transparent }

.lily-pad { fill: #2f9163; stroke: #1b6444; opacity: 0; transition: opacity 0.3s }
.waiting .lily-pad { opacity: 1 }
.figure { transition: scale var(--swell) }
.waiting .figure { scale: 0.84 }

/* label_layout.stet places the labels, and says how much room their text takes. */
.label { pointer-events: none }

.tag { transition: translate var(--swell), scale var(--swell) }
.tag circle { fill: #fffef6; stroke: #22352b; stroke-width: 1.2 }
.tag text { fill: #22352b; font-size: 10px; font-weight: 800; text-anchor: middle }

.float { fill: #fffef6 }
.options { fill: #22352b; stroke: #fffef6; stroke-width: 5; stroke-linejoin: round; paint-order: stroke; font-size: 11px; font-weight: 800; text-anchor: middle }

.frog { cursor: pointer; outline: none }
.frog:hover { --outline-width: 2.5 }
.frog[aria-pressed="true"] { --outline: var(--gold); --outline-width: 4 }
.frog.strayed { --outline: var(--alarm); --outline-width: 5 }

/* This comes after a frog's other outlines, so that none of them hides the keyboard's place. */
.frog:focus-visible { --outline: white; --outline-width: 5 }

.outlines { pointer-events: none }
.hinted { fill: var(--gold); fill-opacity: 0.25; stroke: var(--gold); stroke-width: 3 }
.ring { fill: none; stroke: var(--gold); stroke-width: 2; stroke-dasharray: 5 5 }
.overlap { fill: var(--alarm); fill-opacity: 0.55; stroke: var(--alarm); stroke-width: 2 }
.marked { fill: none; stroke: var(--alarm); stroke-width: 3; stroke-dasharray: 7 5 }
.won .figure { animation: cheer 0.7s calc(var(--turn) * 0.08s) 2 }

@keyframes cheer {
  30% { transform: scale(0.92) rotate(-3deg) }
  65% { transform: scale(1.03) rotate(2deg) }
}
