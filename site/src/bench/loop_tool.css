/* The button shares the heading's line, and leaves the goal the full width below it. */
.title { display: grid; grid-template-columns: 1fr auto; width: 100% }
.title hgroup { grid-area: 1 / 1 / 3 / 3; display: grid; grid-template-rows: subgrid; align-items: center; gap: 0 }
.title button { grid-area: 1 / 2; margin-top: -0.25rem; color: var(--hint) }

/* It keeps its lines while it's empty, so that nothing moves as it comes and goes. */
.no-hint, .title::after { grid-area: 3 / 1 / 4 / 3; margin: 0 0 -0.4rem; color: var(--hint) }
.title::after { content: attr(data-room-for); visibility: hidden }

.legs { display: grid; gap: 0.25rem; margin: 0; padding: 0; list-style: none; font-variant-numeric: tabular-nums }
li { display: grid; grid-template-columns: 4.3em 1fr 2.5em; align-items: center; gap: 0.5em; margin: 0; white-space: nowrap }

.steps { display: flex; justify-content: center; gap: 0.25rem }
.steps button { flex: 1; min-width: 0; padding-inline: 0; font-weight: 700 }
.steps [aria-pressed="true"] { background: var(--pencil); color: var(--night) }
.steps [aria-pressed="true"]:disabled { background: var(--copper); opacity: 1 }
.steps .supposed[aria-pressed="true"], .steps .supposed[aria-pressed="true"]:disabled { background: none; border: 2px dashed var(--supposed); color: var(--supposed); font-style: italic }
.landing { color: var(--pencil); text-align: end }

.verdict { margin: 0; color: var(--faint); text-align: center }
.verdict.closed { color: var(--lamp) }
.verdict.wrong { color: var(--fault) }

/* Some verdicts wrap here. If that changed the page's height, a meter's press could scroll the map. */
@media (max-width: 42rem) {
  .verdict { min-height: 2lh }
}
