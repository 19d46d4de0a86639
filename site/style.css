@import "stet/look";

/* The colors are an airport sign's, which are navy and yellow. */
@palette { color: #1f4b99; gray: cool }

:root { --font-size: 15px; --sign: #12213f; --sign-yellow: #ffcf3f }

.shell > header, .shell > header > nav { background: var(--sign) }
.shell > header { --accent: #ffffff1f; --muted-foreground: #b9c4da }
.shell > header > nav > [aria-current] { background: var(--accent) }
.shell > header > nav > [aria-current] > svg { color: var(--sign-yellow) }
.brand > svg { background: var(--sign-yellow); color: var(--sign) }

/* A lost bag is marked in blue wherever it appears, and a bag that someone is holding in amber. */
.lost { --side: light-dark(#1f4b99, #8fb4f5) }
.held { --side: light-dark(#9a5b00, #f3bd55) }

.halves { display: grid; grid-template-columns: repeat(auto-fit, minmax(min(20rem, 100%), 1fr)); gap: 1rem; align-items: start }

.sign-in { width: 100%; max-width: 24rem; margin-inline: auto }
.sign-in button { width: 100% }
.sign-in h2 { font-size: 1.5rem }
.signed-out { visibility: hidden }
.sign-in-again { width: 26rem; border: 0; background: none; box-shadow: none }
.sign-in-again[open] { display: grid; gap: 1rem }
.sign-in-again > .row { order: -1 }
.sign-in-again::backdrop { background: var(--background) }
fieldset[name=code] { display: contents }

.eyebrow { margin: 0; color: var(--side, var(--muted-foreground)); font-size: 0.75rem; font-weight: 700; letter-spacing: 0.06em; text-transform: uppercase; overflow-wrap: anywhere }

/* What a traveler has written. */
blockquote { margin: 0; padding: 0.5rem 0.75rem; border: 0; border-radius: var(--radius); background: var(--muted); color: var(--foreground); white-space: pre-line; overflow-wrap: anywhere }

.list { --suitcase-width: 2.25rem }
