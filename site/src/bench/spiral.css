.spiral { --trace: var(--pencil); --picture-share: calc(100% - 13rem) }
.spiral.closed { --trace: var(--lamp) }
.spiral.wrong { --trace: var(--fault) }

.face { fill: #0c1428; stroke: #52658f; stroke-width: 1 }
.spokes { stroke: var(--edge); stroke-width: 0.5 }
.home { stroke: var(--loop); stroke-width: 1; stroke-linecap: round }
.hour { fill: var(--faint); font-size: 6px }

.leg, .choice { fill: none; stroke: var(--trace); stroke-linecap: round }
.leg { stroke-width: 2; animation: appear 0.3s }
.choice { stroke-width: 0.8; stroke-dasharray: 1 2 }

.bead circle { fill: var(--trace); stroke: #0c1428; stroke-width: 0.7 }
.bead text { fill: var(--night); font-size: 5px }
.open circle { fill: #0c1428; stroke: var(--trace) }
.open text { fill: var(--trace) }

@keyframes appear { from { opacity: 0 } }
