@import "stet/look";

@palette { color: #2f7d4a; gray: warm }

:root {
  --radius: 12px;
  --font-sans: ui-rounded, "Nunito", "Segoe UI", "Liberation Sans", system-ui, sans-serif;
  --font-heading: "Iowan Old Style", "Palatino Linotype", Georgia, "DejaVu Serif", serif;
  --paper: light-dark(#fffdf6, #1d2823);
  --water: light-dark(#2b7f9c, #154459);
  --alarm: #d92d3a;
  --gold: #ffe066;
  --sighting: #ffc94d;
  --sighting-edge: #4a2c14;
  --swell: 0.38s cubic-bezier(0.3, 1.35, 0.5, 1);
}

:root, body { background: light-dark(#f5f0df, #121a17) }

.page {
  --pond-width: clamp(24rem, 100dvh - 6rem, 56rem);
  --panel-width: 25rem;
  max-width: calc(var(--pond-width) + var(--panel-width) + 3.5rem);
  margin-inline: auto;
  padding: 0 1rem 1rem;
}

.page > header { display: flex; align-items: center; gap: 0.25rem; min-height: 4.5rem }
.masthead { display: flex; align-items: center; gap: 0.45em; margin-right: auto; font-size: 1.7rem }
.masthead > div { margin-block: 0.75rem }
.masthead h1 { margin: 0; font-size: 0.85em; line-height: 1.15 }
.masthead p { margin: 0; color: var(--muted-foreground); font-size: 0.85rem }
h2 { margin: 0; font-family: var(--font-heading); font-size: 1.3rem }

main {
  display: grid;
  grid-template-columns: minmax(0, 1fr) var(--panel-width);
  gap: 1.5rem;
  align-items: start;
}

/* The notice lies over the pond, so that no frog moves from under a finger when it goes. */
#pond-frame { position: relative }
#pond-frame .alert { position: absolute; inset: 0.5rem 0 auto; width: fit-content; margin: 0 auto; pointer-events: none }

#unsaved { position: fixed; inset: auto 0.5rem 1rem; z-index: 1; display: flex; align-items: center; gap: 0.75rem; width: fit-content; margin: 0 auto }

.panel { display: flex; flex-direction: column; gap: 0.75rem }

.tray {
  --tool-height: 4rem;
  display: grid;
  gap: 0.6rem;
  padding: 0.75rem;
  border: 1px solid var(--border);
  border-radius: 16px;
  background: var(--paper);
}

/* The sortable list's rows become narrow tiles, each with its handle underneath. */
.tray .line-up { display: flex; flex-wrap: wrap; gap: 0.25rem }
.line-up .sortable-row { flex-direction: column-reverse; gap: 0; width: 3.1rem; padding: 0.3rem 0 0; border-radius: 10px }
.line-up .sortable-row:has(.puffing) { box-shadow: 0 0 0 3px var(--gold) }

.line-up .sortable-row button {
  width: 100%;
  height: 1.1rem;
  min-height: 0;
  padding: 0;
  touch-action: pinch-zoom;
  background: linear-gradient(var(--input) 0 0) center / 1.1rem 3px no-repeat;
}

dialog.titled { width: min(52rem, 100vw - 1rem); max-width: none }
.thumbnail { width: 100%; height: auto; border-radius: 8px; background: var(--water) }

.finale { display: flex; gap: 0.5rem }
.finale > * { flex: 1; height: 3rem; border-radius: 16px; font-size: 1.05rem; font-weight: 700 }

@media (max-width: 54rem) {
  .page { max-width: 38rem; padding-inline: 0.5rem }
  .page > header { min-height: 3.5rem }
  .masthead { font-size: 1.15rem }
  h2 { font-size: 1.05rem }
  main { grid-template-columns: minmax(0, 1fr); gap: 0.6rem }
}

/* On a phone that's held sideways, the pond is as tall as the screen allows, and stays in view while
   the panel scrolls beside it. */
@media (max-height: 30rem) and (min-width: 35rem) {
  .page { --pond-width: min(100dvh - 4rem, 50vw); padding-inline: 0.5rem; max-width: 56rem }
  .page > header { min-height: 3.5rem }
  .masthead { font-size: 1.15rem }
  .masthead p { display: none }
  h2 { font-size: 1.05rem }
  main { grid-template-columns: var(--pond-width) minmax(0, 1fr); gap: 0.75rem }
  #pond-frame { position: sticky; top: 0.5rem }
  .toolbar { flex-wrap: wrap }
}

@media (prefers-reduced-motion: reduce) {
  * { animation: none !important; transition: none !important }
}
