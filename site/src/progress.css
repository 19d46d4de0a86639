.steps { display: grid; grid-template-columns: repeat(4, 1fr); gap: 0.25rem; margin: 0; padding: 0; list-style: none }
li { margin: 0; color: var(--muted-foreground); font-size: 0.75rem }
li::before { content: ""; display: block; height: 0.3125rem; margin-bottom: 0.25rem; border-radius: 1rem; background: var(--border) }
.done::before { background: var(--side) }
[aria-current] { color: var(--foreground); font-weight: 600 }
