/* The block sets these variables, by how far it has been solved. */
.house { fill: var(--wall); transition: fill 1.2s var(--delay) }
.shade-1 { opacity: 0.85 }
.shade-2 { opacity: 0.72 }

.windows { fill: var(--windows); transition: fill 0.4s var(--delay) }
.wave-0 { fill: var(--first-windows) }
.wave-2 { transition-delay: calc(var(--delay) * 1.4) }
.lamp { stroke: var(--wall) }
