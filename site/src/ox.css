.ox { --edge: var(--border); --bubble: var(--paper); display: flex; align-items: center; gap: 0.75rem; scroll-margin-top: 0.5rem }
.ox[data-mood="doubtful"] { --edge: var(--alarm); --bubble: light-dark(#fff1ee, #35201f) }
.ox[data-mood="impressed"] { --edge: #d6a514; --bubble: light-dark(#fff6cf, #353018) }

/* It's tall enough for any remark, so that the controls below it stay still. */
.speech {
  position: relative;
  display: grid;
  flex: 1;
  align-content: center;
  min-height: 7.5rem;
  padding: 0.5rem 0.8rem;
  border: 1px solid var(--edge);
  border-radius: 16px;
  background: var(--bubble);
  font-size: 0.92rem;
  line-height: 1.35;
}

.speech::before {
  content: "";
  position: absolute;
  inset: 55% auto auto -7px;
  width: 12px;
  height: 12px;
  border: solid var(--edge);
  border-width: 0 0 1px 1px;
  background: inherit;
  rotate: 45deg;
}

p { margin: 0 }
button { justify-self: start; margin-top: 0.35rem }

svg { flex: none; width: 5.25rem; stroke: #3a2516; stroke-width: 1.6; stroke-linejoin: round }
.horn { fill: #f7ecd0 }
.hide { fill: #a5693b }
.forelock { fill: #5d3a20 }
.muzzle { fill: #efc3a4 }
.eye { fill: white }
.dark { fill: #3a2516 }
.nose-ring { fill: none; stroke: #d6a514; stroke-width: 3.5 }

.lid { transform-origin: 12px -1px; transition: rotate 0.3s, opacity 0.3s }
[data-mood="doubtful"] .lid { rotate: -25deg }
[data-mood="impressed"] .lid { opacity: 0 }

@media (max-width: 54rem) {
  svg { width: 3.5rem }
  .speech { min-height: 6rem; font-size: 0.875rem }
}
