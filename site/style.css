@import "stet/look";

@palette { color: #ffc53d; gray: cool }

:root {
  --radius: 12px;
  --font-sans: ui-rounded, "Arial Rounded MT Bold", Nunito, "Trebuchet MS", system-ui, sans-serif;
  --night: #17113a;
  --dusk: #231a52;
  --haze: #372b74;
  --mist: #b9b0e6;
  --cream: #fff6dc;
  --gold: #ffc53d;
  --lagoon: #6fe3dc;
  --mint: #8ff0b8;
  --pearl: #e6d6ff;
}

body { margin: 0; background: var(--night) }

.game {
  --muted-foreground: var(--mist);
  display: grid;
  grid-template: "panel stage" minmax(0, 1fr) "panel tray" auto / 19.5rem minmax(0, 1fr);
  height: 100dvh;
  color: var(--cream);
  background: var(--night);
  outline: none;
}

button { border-color: transparent; background: var(--haze); color: var(--cream); font-weight: 700 }
button:hover:enabled { background: #483a92 }
button[aria-pressed="true"], button[aria-pressed="true"]:hover:enabled { background: var(--lagoon); color: var(--night) }
button.primary, button.primary:hover:enabled { background: var(--gold); color: var(--night) }

dialog { border-color: var(--haze); border-radius: 20px; background: var(--night); color: var(--cream) }

/* A phone that's held sideways has no height to spare, so the panel stays beside the reef. */
@media (max-height: 480px) {
  .game { grid-template-columns: 14.5rem minmax(0, 1fr) }
}

/* On one that's upright, the panel becomes a bar above the reef. */
@media (max-width: 760px) and (min-height: 481px), (max-width: 540px) {
  .game { grid-template: "panel" auto "stage" minmax(0, 1fr) "tray" auto / minmax(0, 1fr) }
}
