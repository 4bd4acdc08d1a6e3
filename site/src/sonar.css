.sonar { display: grid; gap: 0.4rem }
.on { margin-bottom: 0.5rem; padding: 0.5rem; border-radius: 12px; background: var(--dusk); box-shadow: inset 0 0 0 1px var(--lagoon) }
.sonar p { display: flex; align-items: center; justify-content: center; gap: 0 0.5rem; margin: 0 }
.reading { font-weight: 700 }
.way-back { color: var(--mist); font-size: 0.9rem }

@media (max-width: 760px), (max-height: 480px) {
  .sonar { gap: 0.2rem; font-size: 0.85rem; line-height: 1.2 }
  .on { margin-bottom: 0.3rem }
  .way-back { font-size: 0.75rem }
  button { height: 2rem; padding-inline: 0.5rem; font-size: 0.8rem }
}

/* In the bar above the reef it keeps one height, so that the reef doesn't jump as offers come and go. */
@media (max-width: 760px) and (min-height: 481px), (max-width: 540px) {
  .on { grid-template-columns: minmax(0, 1fr) auto; align-content: center; gap: 0; height: 2.4rem; margin: 0.3rem 0 0; padding: 0 0.2rem 0 0.6rem }
  .sonar p { grid-column: 1; justify-content: start; white-space: nowrap }
  button { grid-area: 1 / 2 / 3 }
}
