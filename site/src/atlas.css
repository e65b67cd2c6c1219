.atlas { width: min(46rem, 100vw - 1.5rem); max-width: none }
header { display: flex; align-items: center; justify-content: space-between; gap: 1rem }
h2, p { margin: 0 }
h2 { font-size: 1.35rem }

.tiles { display: grid; grid-template-columns: repeat(auto-fill, minmax(9rem, 1fr)); gap: 0.5rem }
.tiles + header { margin-top: 1.5rem }

.tile {
  display: flex;
  align-items: center;
  justify-content: start;
  gap: 0.6rem;
  padding: 0.7rem;
  border: 1px solid var(--edge);
  border-radius: 10px;
  background: #0e162d;
  line-height: 1.2;
  text-align: start;
}

.tile:hover { background: var(--accent) }
.tile[aria-current] { border-color: var(--pencil) }
.tile svg { flex: none; width: 2.75rem; height: 2.3rem; fill: #6478a6 }
.tile.lit { color: var(--lamp) }
.tile.lit svg { fill: var(--lamp); filter: drop-shadow(0 0 4px #ffb347) }

/* These are wide enough that a date isn't broken across lines. */
.carry-on { grid-template-columns: repeat(auto-fill, minmax(12rem, 1fr)) }
.carry-on .tile { flex-direction: column; align-items: start; gap: 0.2rem }
.carry-on small { color: var(--faint) }
