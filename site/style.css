@import "stet/look";

@palette { color: #ffc857; gray: cool }

/* It's always night here. Each view's own rules are in the sheet beside its file. */
:root {
  --night: #0a1022;
  --panel: #131c36;
  --edge: #2a385f;
  --faint: #a3b1d4;
  --lamp: #ffc857;
  --copper: #e9a765;
  --pencil: #8fdcf2;
  --loop: #b9a2ff;
  --fault: #ff7d7d;
  --font-heading: "Iowan Old Style", "Palatino Linotype", Palatino, Georgia, serif;
  --radius: 10px;
}

body { background: radial-gradient(120% 90% at 35% 110%, #17224a, var(--night) 70%) fixed var(--night) }

svg text { font-weight: 700; text-anchor: middle; dominant-baseline: central; pointer-events: none }

@media (prefers-reduced-motion: reduce) {
  * { animation: none !important; transition: none !important }
}
