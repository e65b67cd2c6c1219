.help { width: min(48rem, 100vw - 1.5rem); max-width: none }
header { display: flex; align-items: center; justify-content: space-between }
h2 { margin: 0; font-size: 1.35rem }
b { color: var(--foreground) }
li, figcaption { color: var(--faint); font-size: inherit }

.rules { display: grid; grid-template-columns: repeat(auto-fit, minmax(12rem, 1fr)); gap: 1.25rem }
figure { display: grid; align-content: start; gap: 0.5rem; margin: 0 }
figure :global(svg) { width: 10.5rem; margin: auto }
.supposing { display: flex; flex-wrap: wrap; align-items: center; gap: 0.5rem 1.25rem }
.supposing figcaption { flex: 1 1 16rem }
.supposing p { margin: 0.5rem 0 }

details { border: none }
details :global(dl) { margin: 0 }
