.block { --wall: #384b7e; --windows: #141d38; --first-windows: #141d38; --delay: 0s }
.block.selected { --wall: #4c5699 }
.block.closed { --first-windows: #e2ac55 }

.block.lit {
  --wall: #21142e;
  --windows: #ffe08a;
  --first-windows: #fff3c9;
  --delay: calc(0.2s + var(--remoteness) * 0.22s);
}

.ground { fill: #1a2548; stroke: transparent; stroke-width: 1.2 }
.selected .ground { fill: #212856; stroke: var(--loop) }
.glow { opacity: 0; transition: opacity 1.2s var(--delay) }
.closed .glow { opacity: 0.2 }
.lit .glow { opacity: 1 }

.ring { fill: none; stroke: var(--loop); stroke-width: 1.5; stroke-linecap: round }
.ring-tip { fill: var(--loop) }
.turns { fill: #ece4ff; font-size: 14px }

.block.faulty { --loop: var(--fault) }
.faulty .ground { fill: #3d1a30 }
