.mute { grid-area: stage; place-self: start end; z-index: 1; margin: 0.5rem; background: rgb(23 17 58 / 0.7) }
