.review { display: flex; flex-wrap: wrap; align-items: start; gap: 1rem }
.review > .stack { --gap: 1rem; flex: 9 1 44rem; min-width: 0 }
.review > :global(.mix-up) { flex: 1 1 23rem }
