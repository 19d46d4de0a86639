.mix-up { display: flex; flex-flow: row wrap; align-items: center; justify-content: center; gap: 0.75rem 1.25rem }
.mix-up > div { display: grid; flex: 1 1 18rem; gap: 0.25rem; min-width: 0 }
h3 { margin: 0; font-size: 1.25rem }
ol { margin: 0; padding: 0; list-style: none }
li { display: grid; grid-template-columns: 1fr auto; align-items: center; justify-items: start; column-gap: 0.75rem; margin: 0; padding-block: 0.4rem; border-bottom: 1px solid var(--border); overflow-wrap: anywhere }
li > :global(.badge) { grid-area: 1 / 2 / span 2 }
.at-desk { display: flex; align-items: center; gap: 0.25rem; color: var(--muted-foreground) }
.tally, .rivals { margin: 0.125rem 0 0; font-size: 0.875rem }
