.cable { stroke: #46577e; stroke-width: 2; transition: stroke 0.4s }
.case { fill: #1e2b4d; stroke: #6478a6; stroke-width: 1; stroke-linejoin: round }
.gap { fill: #eef3ff; font-size: 14px }

.pointed .case { fill: var(--pencil); stroke: var(--pencil) }
.live .cable { stroke: var(--copper) }
.live .case { fill: var(--copper); stroke: var(--copper) }
.pointed .gap, .live .gap { fill: var(--night) }
