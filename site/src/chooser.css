.lessons { display: grid; grid-template-columns: repeat(7, 1fr); gap: 0.4rem }
.lesson { position: relative; display: grid; align-content: start; justify-content: stretch; gap: 0.3rem; padding: 0.3rem; border-radius: 12px; font-size: 0.8rem; font-weight: 600; text-align: center }
.lesson:hover { background: var(--muted) }
.lesson[aria-current] { box-shadow: 0 0 0 2px var(--primary) }
.tick { position: absolute; inset: 0 0 auto auto; display: grid; padding: 0.25rem; border-radius: 50%; background: var(--gold); color: #22352b }

h3 { margin: 0; font-size: 1rem }
h3 small { color: var(--muted-foreground); font-weight: 400 }
.wild { display: grid; grid-template-columns: repeat(auto-fit, minmax(9rem, 1fr)); gap: 0.5rem }

@media (max-width: 44rem) {
  .lessons { grid-template-columns: repeat(3, 1fr) }
}
