form { max-width: none }
.choice { font-size: 1.0625rem; font-weight: 600 }
.lost, .held { border-top: 4px solid var(--side) }
