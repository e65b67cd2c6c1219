.trail { pointer-events: none }
.step circle, .step path { fill: var(--hint); stroke: var(--night); stroke-width: 1.2 }
.step text { fill: var(--night); font-size: 15px }

.breakdown rect { fill: #ff7d7d24; stroke: var(--fault); stroke-width: 2; stroke-dasharray: 6 3 }
.cross circle { fill: var(--fault); stroke: var(--night); stroke-width: 1.2 }
.cross path { stroke: var(--night); stroke-width: 2.4; stroke-linecap: round }
