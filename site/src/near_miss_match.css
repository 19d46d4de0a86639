.near-miss > h3 { margin: 0; font-size: 1rem }
