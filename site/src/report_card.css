.report { --gap: 1rem; border-top: 4px solid var(--side) }
.description { display: grid; gap: 0.5rem }
.description > .link { justify-self: start }
h3 { display: flex; flex-wrap: wrap; align-items: center; gap: 0.375rem; margin: 0; font-size: 0.9rem }
h3 small { margin-inline-start: auto; font-weight: 400 }

footer { --gap: 0.25rem; margin-block: 0 -0.5rem; padding-top: 0.5rem; border-top: 1px solid var(--border) }

.news p { margin: 0; color: var(--muted-foreground) }

.code { margin: 0; padding: 0.75rem; border-radius: var(--radius); background: color-mix(in srgb, var(--side) 9%, transparent); font-size: 2.25rem; font-weight: 700; font-variant-numeric: tabular-nums; letter-spacing: 0.15em; text-align: center }
.code.locked { color: var(--muted-foreground); text-decoration: line-through }
.report > .alert { margin: 0 }
