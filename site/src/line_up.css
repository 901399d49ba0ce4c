h3 { margin: 0; font-size: 1rem }
h3 small { margin-left: 0.3rem; color: var(--muted-foreground); font-size: 0.8rem; font-weight: 400 }

.turn { position: relative; display: grid; justify-items: center; width: 3rem; font-size: 1rem }
.turn b { font-size: 0.75rem }
.turn small {
  position: absolute;
  inset: -0.55rem auto auto -0.15rem;
  min-width: 1rem;
  border-radius: 1rem;
  background: var(--foreground);
  color: var(--background);
  font-size: 0.65rem;
  line-height: 1rem;
  text-align: center;
}

.sighting-list, .arrow-list { display: flex; flex-wrap: wrap; gap: 0.3rem; margin: 0; padding: 0; list-style: none; outline: none }
.arrow-list button { border-radius: 1rem }
[data-standing="red"] button { background: var(--alarm); border-color: var(--alarm); color: white }
[data-standing="ignored"] button { border: 1px dashed var(--muted-foreground); color: var(--muted-foreground) }

.sighting-list li { display: flex; align-items: center; gap: 0.35rem; padding: 0.2rem 0.6rem; border: 1.5px solid var(--sighting-edge); border-radius: 6px; background: var(--sighting); color: var(--sighting-edge); font-size: 0.85rem; font-weight: 600 }
.sighting-list [data-standing="ignored"] { border: 1.5px dashed var(--muted-foreground); background: none; color: var(--muted-foreground) }
