footer { --gap: 0.5rem; margin-top: 0; padding-top: 1rem; border-top: 1px solid var(--border) }
footer > p { flex: 1 1 12rem; margin: 0; max-width: none }
