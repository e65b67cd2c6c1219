.page {
  display: grid;
  grid-template: auto 1fr / minmax(0, 1fr);
  min-height: max(100dvh, 36rem);
  max-width: 88rem;
  margin: auto;
  padding: 0 1.5rem 1.25rem;
  background: none;
}

.masthead { display: flex; align-items: center; gap: 0.5rem; margin-bottom: 0.75rem; padding: 0.7rem 0; border-bottom: 1px solid var(--edge) }
h1 { margin: 0 auto 0 0; font-size: 1.4rem }
h1 span { color: var(--lamp); font-style: italic }

/* The map gives way to a long hint only so far, and then the page grows. */
.desk {
  display: grid;
  grid-template:
    "heading toolbar" auto
    "town    trial" auto
    "town    bench" minmax(10rem, 1fr)
    "caption bench" auto
    / minmax(0, 1fr) 22rem;
  gap: 0.75rem 2rem;
}

.heading { grid-area: heading; display: flex; align-items: center; justify-content: space-between; gap: 1rem }
.heading hgroup { display: flex; flex-flow: row wrap; align-items: baseline; gap: 0 0.75rem }
.heading h2 { margin: 0; font-size: 1.9rem }
.heading p { margin: 0; color: var(--faint) }
.tally { flex: none; height: 2.5rem; font-size: 0.85rem; text-align: end }
.tally .wrong { color: var(--fault) }
.tally progress { display: block; width: 100%; height: 0.3rem; margin-top: 0.25rem }

.town { grid-area: town; position: relative; isolation: isolate }

/* The glow in the sky over a town that's lit. */
.town::before {
  content: "";
  position: absolute;
  inset: -12% 0;
  z-index: -1;
  background: radial-gradient(closest-side, #ff9d4750, transparent);
  opacity: 0;
  pointer-events: none;
}

.lit .town::before { opacity: 1; transition: opacity 2.5s }

/* Side by side, the map and the workbench take the room that's left, and ask for none. */
@media (width > 52rem) {
  .town, .desk > :global(.bench) { contain: size }
}

@media (max-width: 52rem) {
  .page { min-height: 100dvh; align-items: start; padding: 0 0.6rem 1rem }
  .masthead { gap: 0; padding: 0.4rem 0 }
  .masthead button { padding-inline: 0.6rem }
  .masthead :global(svg) { display: none }
  h1 { font-size: 1.05rem }
  .desk { grid-template: "heading" "town" "toolbar" "trial" "caption" "bench" / minmax(0, 1fr); gap: 0.5rem }
  .heading h2 { font-size: 1.3rem }
}
