.atlas { width: 48rem; max-width: calc(100vw - 1.5rem) }
header { display: flex; flex-wrap: nowrap; align-items: center; gap: 0.5rem }
header h2 { flex: none }
h2, p { margin: 0 }
.atlas > h2 { margin: 1rem 0 0.6rem }
.totals { flex: 1 1 0; display: flex; flex-wrap: wrap; justify-content: end; gap: 0 1rem; font-size: 0.9rem; font-weight: 700 }
.totals p { white-space: nowrap }
.total { color: var(--gold) }
.badges { color: var(--mint) }
.reefs { display: grid; grid-template-columns: repeat(auto-fill, minmax(min(9.2rem, 45%), 1fr)); gap: 0.5rem }
.reefs button { flex-direction: column; gap: 0.35rem; height: auto; min-height: 4.4rem; padding: 0.5rem; white-space: normal; font-size: 0.9rem }
.reefs button[aria-current] { border: 2px solid var(--gold) }
small { color: var(--mist); font-weight: 400 }
.under-way { color: var(--lagoon); font-weight: 700; line-height: 1 }
