/* The card sits low over the reef, and leaves the fish in view above it. */
.finish { grid-area: stage; z-index: 1; place-self: end center; display: grid; justify-items: center; gap: 0.6rem; width: min(26rem, 100% - 1.5rem); max-height: calc(100% - 1rem); margin-bottom: 1.5rem; padding: 1.1rem 1.4rem 1.3rem; overflow-y: auto; border-radius: 20px; background: var(--night); box-shadow: 0 12px 40px rgb(0 0 0 / 0.45); animation: rise 0.5s 0.4s backwards }
h2 { margin: 0; font-size: 1.6rem; text-align: center }
.score { font-size: 2.6rem; line-height: 0 }
ul { margin: 0; padding: 0; list-style: none }
li { display: flex; align-items: center; gap: 0.5rem; margin: 0.1rem 0; color: var(--mist) }
.done { color: var(--mint) }
.finish :global(.trail) { justify-self: stretch }
.finish :global(.trail ol) { justify-content: center }
footer { display: flex; gap: 0.6rem; margin-top: 0.3rem }

@keyframes rise { from { opacity: 0; translate: 0 2rem } }
@media (prefers-reduced-motion: reduce) { .finish { animation: none } }
@media (max-width: 760px), (max-height: 640px) {
  .finish { grid-area: stage / stage / tray / tray; margin-bottom: 0.6rem }
}

/* Beside the panel of a short window, the card would cover the button for the sound. */
@media (max-height: 480px) and (min-width: 541px) {
  .finish { width: min(26rem, 100% - 4rem); margin-right: 3rem }
}
