.dial { --ink: var(--pencil) }
.dial.known { --ink: var(--lamp) }

.face { fill: #0c1428; stroke: #52658f; stroke-width: 1.8; transition: stroke 0.3s }
.set .face { stroke: #8ea6d4 }
.known .face { stroke: var(--lamp); fill: #2c2412 }
.ticks { stroke: #7f92bd; stroke-width: 1; stroke-linecap: round }
.pin { fill: #52658f }
.hand, .hub { fill: var(--ink); transition: fill 1s }
.reading { fill: var(--night); font-size: 14.5px; letter-spacing: -0.04em }
