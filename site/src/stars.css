.stars { display: inline-flex; gap: 0.1em; color: #6b5fae }
.stars span { display: grid }
.stars :global(svg) { width: 1em; height: 1em }
.won { color: var(--gold) }
.won :global(svg) { fill: currentColor }
.unaided { display: inline-flex; align-items: center; gap: 0.2em; padding: 0.1em 0.6em 0.1em 0.4em; border-radius: 1em; background: var(--mint); color: var(--night); font-size: 0.85em; font-weight: 700; line-height: 1.3 }
.unaided :global(svg) { width: 1.1em; height: 1.1em }
