.suitcase { flex: none; width: var(--suitcase-width, 4rem); height: auto }
.handle { fill: none; stroke: var(--muted-foreground); stroke-width: 2.5 }
.wheel { fill: var(--muted-foreground) }
.body { stroke: light-dark(#0004, #fff6) }
.rib { stroke: color-mix(in srgb, gray 35%, transparent); stroke-width: 2.5; stroke-linecap: round }
.rib.dots { stroke: #ffe08a; stroke-width: 4; stroke-dasharray: 0 8 }
.flight { margin: 0; color: var(--muted-foreground); font-variant-numeric: tabular-nums }

.bag-heading { display: flex; align-items: center; gap: 0.875rem }
.bag-heading > div { display: grid; gap: 0.125rem; min-width: 0 }
h2 { margin: 0; font-size: 1.25rem }

.row-link { display: flex; align-items: center; gap: 0.5rem; --suitcase-width: 1.5rem }
