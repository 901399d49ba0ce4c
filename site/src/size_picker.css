.picker { display: flex; align-items: center; gap: 0.4rem; height: var(--tool-height) }
strong { display: flex; align-items: center; gap: 0.5rem; flex: 0 0 5.25rem; font-size: 1.1rem }
p { margin: 0; color: var(--muted-foreground) }

.choice { display: grid; flex: 0 1 4rem }
.choice button { min-width: 0; min-height: 0; padding: 0 }
.choose { height: 2.5rem; font-size: 1.25rem; font-weight: 800 }
.crossed .choose { color: var(--muted-foreground); text-decoration: line-through 2px var(--alarm) }
.cross { height: 1.5rem; color: var(--muted-foreground) }
