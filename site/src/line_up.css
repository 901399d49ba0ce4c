h3 { margin: 0; font-size: 1rem }
h3 small { margin-left: 0.3rem; color: var(--muted-foreground); font-size: 0.8rem; font-weight: 400 }

.turn { display: flex; align-items: center; gap: 0.3rem }
.turn small { color: var(--muted-foreground); font-size: 0.7rem }

.arrow-list { display: flex; flex-wrap: wrap; gap: 0.3rem; margin: 0; padding: 0; list-style: none; outline: none }
.arrow-list button { border-radius: 1rem }
[data-standing="circled"] button { background: var(--alarm); border-color: var(--alarm); color: white }
[data-standing="ignored"] button { border: 1px dashed var(--muted-foreground); color: var(--muted-foreground) }
