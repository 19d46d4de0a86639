.statement { display: grid; gap: 0.375rem; min-width: 0 }
.statement p { margin: 0 }
.author { display: flex; flex-wrap: wrap; align-items: baseline; gap: 0.5rem; overflow-wrap: anywhere }
.author a { color: inherit; font-size: 1.0625rem; font-weight: 600 }
.others { --gap: 0.5rem; font-size: 0.875rem }
.by-desk > p { font-size: 0.875rem }
.by-desk blockquote { border-inline-start: 3px solid var(--side) }
.bag-now { font-weight: 600 }
.corrections { font-size: 0.875rem }
.corrections ol { margin: 0 }
blockquote { font-size: 1.0625rem }
mark { padding: 0 0.125rem; border-radius: 0.2rem; background: var(--sign-yellow); color: var(--sign) }
.statement > .link { justify-self: start; font-size: 0.875rem }
