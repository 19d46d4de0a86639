.receipts { margin: 0; padding: 0; list-style: none; overflow-wrap: anywhere }
.receipts > li { margin: 0 }
form { display: grid; gap: 0.5rem; max-width: none }
form > button { justify-self: start }
