.legs { display: grid; gap: 0.25rem; margin: 0; padding: 0; list-style: none; font-variant-numeric: tabular-nums }
li { display: grid; grid-template-columns: 4.3em 1fr 2.5em; align-items: center; gap: 0.5em; margin: 0; white-space: nowrap }

.steps { display: flex; justify-content: center; gap: 0.25rem }
.steps button { flex: 1; min-width: 0; padding-inline: 0; font-weight: 700 }
.steps [aria-pressed="true"] { background: var(--pencil); color: var(--night) }
.steps [aria-pressed="true"]:disabled { background: var(--copper); opacity: 1 }
.steps .supposed[aria-pressed="true"], .steps .supposed[aria-pressed="true"]:disabled { background: none; border: 2px dashed var(--supposed); color: var(--supposed); font-style: italic }
.landing { color: var(--pencil); text-align: end }

.verdict { margin: 0; color: var(--faint); text-align: center }
.verdict.closed { color: var(--lamp) }
.verdict.wrong { color: var(--fault) }
