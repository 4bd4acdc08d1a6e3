.sonar { display: grid; gap: 0.4rem }
.on { margin-bottom: 0.5rem; padding: 0.5rem; border-radius: 12px; background: var(--dusk); box-shadow: inset 0 0 0 1px var(--lagoon) }
.sonar p { display: flex; align-items: center; justify-content: center; gap: 0 0.5rem; margin: 0 }
.reading { font-weight: 700 }
.way-back { color: var(--mist); font-size: 0.9rem }
