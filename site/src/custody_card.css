.custody { overflow-wrap: anywhere }
.custody p { margin: 0 }
.receipts { margin: 0; padding: 0; list-style: none }
.receipts > li { margin: 0 }
form { display: grid; gap: 0.5rem; max-width: none }
form > button { justify-self: start }
.code-form { padding-bottom: 1rem; border-bottom: 1px solid var(--border) }
.code-form :global(input) { max-width: 12rem; font-size: 1.25rem; letter-spacing: 0.1em }
