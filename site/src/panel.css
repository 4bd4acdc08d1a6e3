.panel { grid-area: panel; display: flex; flex-direction: column; gap: 0.85rem; padding: 1.1rem 1.25rem; overflow-y: auto }
.panel > * { flex: none; margin: 0 }
p { margin: 0 }

h1 { font-size: 1.55rem; font-weight: 800; line-height: 1.1 }
h1 span { display: block; color: var(--gold) }
.reef-name p, dt { color: var(--mist); font-size: 0.8rem }
.reef-name p { display: flex; gap: 0.4rem; white-space: nowrap }
.series { overflow: hidden; text-overflow: ellipsis }
.helped { padding: 0 0.4rem; border-radius: 1rem; background: var(--haze); color: var(--lagoon); font-weight: 700 }
.reef-name h2 { margin: 0; font-size: 1.2rem }

.tally { display: flex; gap: 0.4rem }
.tally div { display: block; flex: auto; padding: 0.35rem 0.6rem; border-radius: 10px; background: var(--dusk); text-align: center }
dd { margin: 0; font-size: 1.1rem; font-weight: 800; white-space: nowrap }
.found dd { color: var(--mint) }

.chart { padding: 0; border-radius: 12px; overflow: hidden; list-style: none; font-size: 0.9rem }
.chart li { margin: 0; background: #14477a }
.chart li[aria-current] { background: #1a78ad; box-shadow: inset 4px 0 var(--gold) }
.chart li.sea { padding: 0.3rem 0.8rem; background: var(--lagoon); color: var(--night); font-weight: 700 }
.gate { padding: 0.1rem 0.8rem; background: var(--haze) }
.gate.passable { background: var(--mint); color: var(--night) }
.letters { display: flex; flex-wrap: wrap; align-items: center; gap: 0.25rem; min-height: 2.2rem; padding: 0.3rem 0.8rem }
.tile { display: grid; place-items: center; width: 1.5rem; height: 1.5rem; border-radius: 50%; background: #d3f3ff; color: var(--night); font-weight: 800; line-height: 1 }
.letters small { color: #d3f3ff }
.tile + small { margin-left: auto }
.letters .pearl { padding: 0 0.45rem; border-radius: 1rem; background: var(--pearl); color: #4a2f86; font-weight: 700 }

.open-chart { display: none; grid-area: stage; place-self: start; z-index: 1; margin: 0.5rem; padding-inline: 0.6rem; background: rgb(23 17 58 / 0.7); font-size: 0.8rem }
.chart-dialog { width: 26rem; max-width: calc(100vw - 1.5rem); max-height: calc(100dvh - 1rem); padding: 0.6rem 0.8rem 0.8rem }
.chart-dialog header { display: flex; align-items: center; justify-content: space-between; margin: 0 }
.chart-dialog h2 { margin: 0; font-size: 1.1rem }
.chart-dialog .chart { margin: 0.4rem 0 0 }

.trail ol { display: flex; flex-wrap: wrap; gap: 0 0.35rem; margin: 0; padding: 0; list-style: none; color: var(--mist); font-size: 0.85rem; font-weight: 700 }
.trail ol:not(:last-child) { content-visibility: auto; contain-intrinsic-height: auto 24rem }
.trail li { margin: 0 }
.trail li:not(ol:last-child > :last-child)::after { content: " →"; font-weight: 400 }
.trail ol:last-child > :last-child { color: var(--gold) }

.panel > .controls { margin-top: auto; position: sticky; bottom: 0; background: var(--night); box-shadow: 0 0.5rem 0 0.7rem var(--night) }
.tools { display: flex; flex-wrap: wrap; gap: 0.4rem }
.tools button { flex: 1 0 22%; flex-direction: column; gap: 0.1rem; height: auto; padding: 0.45rem 0; font-size: 0.8rem }

@media (max-height: 700px) {
  .panel { gap: 0.6rem; padding-block: 0.7rem }
  h1 { font-size: 1rem }
  h1 span { display: inline }
}

@media (max-width: 760px), (max-height: 480px) {
  .panel { gap: 0.4rem; padding: 0.5rem 0.6rem }
  h1, .panel > .chart, .panel > .trail ol { display: none }
  .open-chart { display: inline-flex }
  .reef-name h2 { font-size: 1rem; line-height: 1.2 }
  .tally div { padding: 0.1rem 0.45rem }
  .reef-name p, dt { font-size: 0.7rem }
  dd { font-size: 0.9rem }
  .panel > .controls { box-shadow: none }
  .tools { gap: 0.2rem }
  .tools button { padding: 0.3rem 0; font-size: 0.7rem }
}

/* The panel is a bar above the reef. Sonar goes under the tools, so that they stay where they are. */
@media (max-width: 760px) and (min-height: 481px), (max-width: 540px) {
  .panel { display: grid; grid-template-columns: minmax(0, 1fr) auto; align-items: center }
  .panel > .controls { grid-column: 1 / -1; display: flex; flex-direction: column-reverse }
  .tools { flex-wrap: nowrap }
  .tools button { flex: auto }
}

/* Each gate goes beside its cave's letters, so that five caves fit. */
@media (max-height: 480px) {
  .chart-dialog { width: 32rem }
  .chart li:not(.sea) { display: grid; grid-template-columns: 10rem 1fr; border-top: 1px solid var(--night) }
  .gate { align-content: center }
}
