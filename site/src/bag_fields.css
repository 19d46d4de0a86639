fieldset { min-width: 0; padding: 0; border: 0 }
.colors, .sizes { display: grid; gap: 0.375rem; width: 100% }
.colors { grid-template-columns: repeat(auto-fill, minmax(8.25rem, 1fr)) }
.sizes { grid-template-columns: repeat(3, 1fr); --suitcase-width: 3rem }

/* Each label is a tile, and its radio button covers it unseen. */
label {
  position: relative; display: flex; align-items: center; gap: 0.5rem; padding: 0.45rem 0.6rem;
  border: 1px solid var(--border); border-radius: var(--radius); font-size: 0.875rem; font-weight: 400;
}
label:hover { background: var(--muted) }
label:has(:checked) { border-color: var(--primary); box-shadow: 0 0 0 1px var(--primary); background: var(--accent) }
label:has(:focus-visible) { outline: 2px solid var(--ring); outline-offset: 2px }
input { position: absolute; inset: 0; width: 100%; height: 100%; margin: 0; opacity: 0; cursor: pointer }
.sizes label { flex-direction: column; gap: 0.125rem; text-align: center }

.swatch { flex: none; width: 1.125rem; height: 1.125rem; border-radius: 50%; box-shadow: inset 0 0 0 1px light-dark(#0003, #fff5) }
.swatch.dots { background-image: radial-gradient(#ffe08a 35%, transparent 40%); background-size: 6px 6px }
