form { max-width: none }
.row { --gap: 0.375rem }
