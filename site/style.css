@import "stet/look";

@palette { color: #ffc857; gray: cool }

/* It's always night here. Each view's own rules are in the sheet beside its file. */
:root {
  --night: #0a1022;
  --panel: #131c36;
  --edge: #2a385f;
  --faint: #a3b1d4;
  --lamp: #ffc857;
  --copper: #e9a765;
  --pencil: #8fdcf2;
  --supposed: #f5b0e6;
  --loop: #b9a2ff;
  --hint: #7fe8b5;
  --fault: #ff7d7d;
  --font-heading: "Iowan Old Style", "Palatino Linotype", Palatino, Georgia, serif;
  --font-size: 0.9375rem;
  --radius: 10px;
}

/* The look's own surfaces, in the same blues. */
:root:has(.dark), .dark {
  --background: #0a1022;
  --card: #131c36;
  --popover: #131c36;
  --muted: #1c2848;
  --secondary: #1c2848;
  --accent: #24325a;
  --border: #2a385f;
  --muted-foreground: #a3b1d4;
}

body { background: radial-gradient(120% 90% at 35% 110%, #17224a, var(--night) 70%) no-repeat var(--night) }

h2 { font-family: var(--font-heading) }

svg text { font-weight: 700; text-anchor: middle; dominant-baseline: central; pointer-events: none }

@media (prefers-reduced-motion: reduce) {
  * { animation: none !important; transition: none !important }
}
