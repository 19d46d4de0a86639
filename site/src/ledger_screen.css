.row-link { display: flex; align-items: center; gap: 0.5rem; --suitcase-width: 1.5rem }
