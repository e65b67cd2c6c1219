.cable { stroke: #46577e; stroke-width: 2; transition: stroke 0.4s }
.case { fill: #1e2b4d; stroke: #6478a6; stroke-width: 1; stroke-linejoin: round }
.gap { fill: #eef3ff; font-size: 14px }

.pointed .case { fill: var(--pencil); stroke: var(--pencil) }
.live .cable { stroke: var(--copper) }
.live .case { fill: var(--copper); stroke: var(--copper) }
.pointed .gap, .live .gap { fill: var(--night) }

.supposed .case { fill: #0c1428; stroke: var(--supposed); stroke-width: 1.6; stroke-dasharray: 4 2 }
.supposed .gap { fill: var(--supposed); font-style: italic }

.faulty .cable { stroke: var(--fault); stroke-dasharray: 2.5 2.5 }
.faulty .case { fill: #4a1626; stroke: var(--fault); stroke-width: 1.6 }
.faulty .gap { fill: #ffd9d9 }

.spotlight { fill: #7fe8b540; stroke: var(--hint); stroke-width: 1.4 }
.hinted .cable { stroke: var(--hint) }

.humming .cable { stroke: #ffe08a; stroke-dasharray: 5 2; animation: flow 0.6s linear 8 }
.humming .case { fill: var(--lamp); stroke: var(--lamp) }

@keyframes flow { to { stroke-dashoffset: -14 } }
