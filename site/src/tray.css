/* The tray keeps one height, so that the reef doesn't jump as words come and go. */
.tray { grid-area: tray; padding: 0.6rem 1.25rem 0.5rem; background: var(--dusk) }

[role="status"] { display: grid; place-items: center; min-height: 1.9rem; margin: 0; font-size: 1.05rem; line-height: 1.25; text-align: center }
.remark { color: var(--gold) }

.offers { display: grid; grid-template-columns: minmax(35%, 1fr) minmax(0, auto); gap: 0 1rem; outline: none }
[role="group"] { display: flex; align-items: center; gap: 0.5rem; height: 4rem; min-width: 0; overflow: auto hidden; padding-inline: 0.25rem; white-space: nowrap; scrollbar-width: thin }
h2 { margin: 0 0.25rem 0 0; font-size: 0.8rem; letter-spacing: 0.08em; text-transform: uppercase }
.swell { --tone: var(--gold) }
.shrink { --tone: var(--lagoon) }
h2, ins, small { color: var(--tone) }

.offer { flex: none; gap: 0.45rem; height: 2.9rem; padding: 0 0.9rem; border: 2px solid color-mix(in srgb, var(--tone) 55%, transparent); border-radius: 1.5rem; animation: pop 0.18s }
.word { font-size: 1.25rem; font-weight: 800; letter-spacing: 0.06em }
ins { background: none; text-decoration: none }
kbd { padding: 0; border: 0; background: none; box-shadow: none; min-width: 0; color: var(--mist); font: inherit; font-size: 0.75rem }
.hinted { border-color: var(--cream); box-shadow: 0 0 10px var(--tone) }
.over { visibility: hidden }
.refused { border-style: dashed; opacity: 0.6 }

@keyframes pop { from { opacity: 0 } }

@media (pointer: coarse) { kbd { display: none } }

@media (max-width: 1100px) {
  .tray { padding: 0.4rem 0.6rem }
  .offers { grid-template-columns: minmax(0, 1fr) }
  [role="group"] { gap: 0.35rem; height: 3.1rem }
  h2 { flex: none; width: 3.9rem; margin: 0 }
  .offer { height: 2.6rem; padding: 0 0.7rem }
  .word { font-size: 1.1rem }
}

@media (max-width: 760px) {
  [role="status"] { min-height: 2.5rem; font-size: 0.95rem }
  [role="group"] { height: 2.8rem }
  kbd, small { display: none }
}

@media (max-height: 480px) {
  .tray { padding-block: 0.2rem }
  [role="status"] { min-height: 1.5rem; font-size: 0.85rem }
  [role="group"] { height: 2.4rem }
  .offer { height: 2.1rem }
}
