.page {
  display: grid;
  grid-template: auto minmax(0, 1fr) / minmax(0, 1fr);
  height: 100dvh;
  min-height: 36rem;
  max-width: 88rem;
  margin: auto;
  padding: 0 1.5rem 1.25rem;
}

.masthead { display: flex; align-items: center; gap: 0.5rem; padding: 0.9rem 0 }
h1 { margin: 0 auto 0 0; font-size: 1.4rem }
h1 span { color: var(--lamp); font-style: italic }

.table { display: grid; grid-template: minmax(0, 1fr) / minmax(0, 1fr) }
