.clock { --ink: var(--pencil); position: relative; container-type: inline-size }
.clock.known { --ink: var(--lamp) }
svg { display: block; width: 100% }
.face { fill: #0c1428; stroke: #52658f; stroke-width: 1 }
.ticks { stroke: #7f92bd; stroke-width: 0.7; stroke-linecap: round }
.hand { fill: var(--ink) }
.pin { fill: #0c1428; stroke: var(--ink); stroke-width: 1.4 }

.numeral {
  position: absolute;
  display: grid;
  place-content: center;
  width: 18%;
  height: 18%;
  min-width: 0;
  min-height: 0;
  padding: 0;
  border: 2px dashed transparent;
  border-radius: 50%;
  font-size: max(0.95rem, 7cqw);
  font-weight: 600;
  translate: -50% -50%;
}

.numeral:enabled:hover { background: var(--edge) }
.numeral[aria-pressed="mixed"] { border-color: var(--ink); color: var(--ink) }
.clock .numeral[aria-pressed="true"] { background: var(--ink); color: var(--night); opacity: 1 }
.clock.supposed .hand { fill: none; stroke: var(--supposed); stroke-width: 0.8 }
.clock .numeral.supposed { background: none; border-color: var(--supposed); color: var(--supposed); font-style: italic }
.numeral.supposed[aria-pressed="mixed"] { border-style: dotted }

.neighbors { margin: 0; padding: 0; list-style: none; color: var(--faint) }
.neighbors li { display: flex; flex-wrap: wrap; justify-content: space-between; gap: 0 0.5rem; margin: 0; padding: 0.35rem 0; border-bottom: 1px solid var(--edge) }
.neighbors strong { color: var(--pencil) }
.neighbors .broken, .broken strong { color: var(--fault) }

.actions { display: flex; flex-wrap: wrap; gap: 0.5rem }
.actions button { flex: 1 }
.actions [aria-pressed="true"] { background: var(--pencil); color: var(--night) }
