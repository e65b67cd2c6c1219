.dial { --ink: var(--pencil) }
.dial.known { --ink: var(--lamp) }

.face { fill: #0c1428; stroke: #52658f; stroke-width: 1.8; transition: stroke 0.3s }
.set .face { stroke: #8ea6d4 }
.known .face { stroke: var(--lamp); fill: #2c2412 }
.ticks { stroke: #7f92bd; stroke-width: 1; stroke-linecap: round }
.pin { fill: #52658f }
.hand, .hub { fill: var(--ink); transition: fill 1s }
.reading { fill: var(--night); font-size: 14.5px; letter-spacing: -0.04em }
.maybe, .maybes { fill: var(--pencil) }
.halo { fill: #8fdcf230; stroke: var(--pencil); stroke-width: 1.4 }

/* A supposed mark is hollow and slanted, as well as having its own color. */
.dial.supposed .face { stroke: var(--supposed); stroke-dasharray: 5 3.3 }
.dial.supposed .hand, .dial.supposed .hub { fill: #0c1428; stroke: var(--supposed); stroke-width: 1.3; transition: none }
.dial.supposed .reading, tspan.supposed { fill: var(--supposed); font-style: italic }
.maybe.supposed { r: 3.2px; fill: #0c1428; stroke: var(--supposed); stroke-width: 1.4 }

/* The generators run up together, so every gap stays as its meter says. */
.dial.running { --ink: var(--lamp) }
.running .face { stroke: var(--lamp) }
.running .rotor { animation: run-up 4.8s ease-in-out }

@keyframes run-up { to { rotate: 3turn } }
