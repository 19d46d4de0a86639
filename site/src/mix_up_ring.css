svg { flex: none; width: 11.5rem; max-width: 100%; height: auto }
.traveler circle { fill: var(--muted); stroke: var(--border) }
.traveler text { fill: var(--foreground); font-size: 12.5px; font-weight: 600; text-anchor: middle; dominant-baseline: central }
.you circle { fill: var(--sign-yellow); stroke: none }
.you text { fill: var(--sign) }
.desk circle { fill: var(--sign) }
.desk text { fill: var(--sign-yellow) }

.arrow { color: var(--muted-foreground) }
.introduced, .awaiting_collection { color: var(--primary-text) }
.returned { color: light-dark(#1a7f4b, #5fd39a) }
path { fill: none; stroke: currentColor; stroke-width: 2.5 }
.suggested path { stroke-dasharray: 4 4 }
polygon { fill: currentColor }

.bag circle { fill: var(--card) }
.bag rect { stroke: light-dark(#0004, #fff6) }
.bag .handle { fill: none; stroke: var(--muted-foreground); stroke-width: 1.5 }
