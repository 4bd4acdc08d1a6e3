.sonar { display: grid; gap: 0.4rem }
.on { margin-bottom: 0.5rem; padding: 0.5rem; border-radius: 12px; background: var(--dusk); box-shadow: inset 0 0 0 1px var(--lagoon) }
.reading { display: flex; align-items: center; justify-content: center; gap: 0 0.5rem; margin: 0; font-weight: 700 }
