.toolbar { grid-area: toolbar; display: flex; align-items: center; gap: 0.5rem }
.ask { margin-inline-start: auto; color: var(--hint) }
