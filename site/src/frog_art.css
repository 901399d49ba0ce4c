.frog-art {
  --skin: hsl(var(--hue) 62% 62%);
  --shade: hsl(var(--hue) 50% 47%);
  --line: hsl(var(--hue) 55% 17%);
  --belly: hsl(var(--hue) 75% 92%);
}

.body {
  fill: var(--skin);
  stroke: var(--outline, var(--line));
  stroke-width: var(--outline-width, 1.5);
  transition: x var(--swell), y var(--swell), width var(--swell), height var(--swell);
}

.features { scale: var(--scale); transition: scale var(--swell); pointer-events: none }
.foot { fill: var(--shade) }
.belly { fill: var(--belly) }
.cheek { fill: #ff6f7d; opacity: 0.5 }
.eye { fill: #fffef6; stroke: var(--shade); stroke-width: 1.3 }
.glint { fill: white }
.mouth { fill: none; stroke: var(--line); stroke-width: 0.9; stroke-linecap: round }

/* label_layout.stet places the size, and says how much room it takes in this font. */
.size { fill: var(--line); stroke: var(--belly); stroke-width: 3; stroke-linejoin: round; paint-order: stroke; font-size: 13.5px; font-weight: 800; text-anchor: middle }
.given { --belly: var(--line) }
.given .size { fill: white }
.portrait { width: 1.6em; height: 1.6em; flex: none }

.pupil {
  fill: #1c2420;
  transform-box: fill-box;
  transform-origin: center;
  animation: blink 11s var(--blink) infinite step-end;
}

@keyframes blink {
  98.5% { scale: 1.3 0.2 }
}
