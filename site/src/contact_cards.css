form { max-width: none }
.fields { display: grid; gap: 0.75rem }
.fields > button { justify-self: start }
@media (min-width: 48rem) {
  .fields { grid-template-columns: 1fr 2fr auto; align-items: start }
  .fields > button { margin-top: 1.75rem }
}

.partner { display: flex; gap: 0.75rem; padding: 0.75rem; border-radius: var(--radius); background: color-mix(in srgb, var(--side) 9%, transparent); font-style: normal }
ul { display: grid; gap: 0.25rem; align-content: center; min-width: 0; margin: 0; padding: 0; list-style: none }
li { display: flex; align-items: center; gap: 0.5rem; margin: 0; overflow-wrap: anywhere }
