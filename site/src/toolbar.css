.toolbar { display: flex; align-items: center }
.segmented, .overlaps { margin-right: auto }
p { display: flex; align-items: center; height: var(--tool-height); margin: 0; color: var(--muted-foreground) }

@media (max-width: 26rem) {
  .toolbar { flex-wrap: wrap }
  .segmented :global(svg) { display: none }
}
