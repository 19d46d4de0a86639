/* A row's link covers all of the row. */
li { position: relative; align-items: center }
li a { color: inherit; font-weight: 600; text-decoration: none }
li a::after { content: ""; position: absolute; inset: 0 }
li:hover a { color: var(--primary-text); text-decoration: underline }

.mix-ups { display: grid; grid-template-columns: repeat(auto-fill, minmax(min(32rem, 100%), 1fr)); gap: 1rem }
