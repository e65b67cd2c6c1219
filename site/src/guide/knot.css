.streets { fill: #1a2548; stroke: #6478a6; stroke-width: 2 }
circle { fill: #0c1428; stroke: #6478a6; stroke-width: 2 }
rect { fill: #ff7d7d24; stroke: var(--fault); stroke-width: 2; stroke-dasharray: 6 3 }
