.stars { display: inline-flex; gap: 0.1em; color: #6b5fae }
.stars span { display: grid }
.stars :global(svg) { width: 1em; height: 1em }
.won { color: var(--gold) }
.won :global(svg) { fill: currentColor }
