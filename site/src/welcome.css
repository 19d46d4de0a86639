.welcome { display: grid; min-height: 100dvh; padding: 0 }
.pitch, .how { margin: 0; padding: 1.5rem; background: var(--sign); color: white }
.pitch { display: grid; gap: 1rem; align-content: end }
.pitch > :global(.brand) { display: flex; align-items: center; gap: 0.625rem; color: white; font-weight: 700; text-decoration: none }
.pitch > :global(.brand > svg) { width: 1.875rem; height: 1.875rem; padding: 0.3rem; border-radius: 0.4rem }
h1 { max-width: 16ch; margin: 0; color: var(--sign-yellow); font-size: clamp(1.875rem, 4.5vw, 3.5rem); line-height: 1.05 }
.lead { max-width: 34rem; margin: 0; font-size: 1.125rem }

.belt { display: grid; grid-template-columns: repeat(6, 1fr); max-width: 40rem; padding: 0 0.75rem; --suitcase-width: 100% }
.belt::after { content: ""; grid-column: 1 / -1; height: 1rem; margin: -0.125rem -0.75rem 0; border-radius: 1rem; background: repeating-linear-gradient(90deg, #55658a 0 2.25rem, #34446b 0 2.4rem) }

.entrance { display: grid; place-items: center; padding: 1.5rem }
.how { display: grid; grid-template-columns: repeat(auto-fit, minmax(11rem, 1fr)); gap: 1.5rem; align-content: start; list-style: none }
.how li { margin: 0 }
h2 { display: flex; align-items: center; gap: 0.5rem; margin: 0; font-size: 1rem }
h2 > :global(svg) { color: var(--sign-yellow) }
.how p { margin: 0.25rem 0 0; color: #b9c4da }

@media (min-width: 56rem) {
  .welcome { grid-template: 2.2fr 1fr / 3fr 2fr }
  .pitch, .how { padding: 1.5rem 4rem }
  .pitch { padding-top: 3rem }
  .entrance { grid-area: 1 / 2 / 3 }
}
