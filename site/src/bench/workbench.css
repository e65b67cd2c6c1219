/* Each tool has a heading, a picture and details. On a phone, the last two are side by side. */
.bench {
  grid-area: bench;
  display: flex;
  flex-direction: column;
  gap: 0.75rem;
  padding: 1.1rem 1.25rem;
  overflow-y: auto;
  border: 1px solid var(--edge);
  border-radius: 16px;
  background: var(--panel);
  outline: none;
}

.bench :global(h2) { margin: 0; font-size: 1.3rem }
.bench :global(hgroup p) { margin: 0.1rem 0 0; color: var(--faint) }
.bench :global(.picture) { flex: none; align-self: center; width: min(100%, 36vh); min-width: 9rem }
.bench :global(.details) { display: grid; gap: 0.7rem }

/* In a short window the spiral gives way, so that the sum stays in view. */
.bench :global(.spiral) { flex-shrink: 1; min-height: 6rem }

@media (max-width: 52rem) {
  .bench { flex-flow: row wrap; gap: 0.5rem 0.75rem; padding: 0.75rem }
  .bench :global(h2) { font-size: 1.1rem }
  .bench :global(hgroup) { width: 100% }
  .bench :global(.picture) { width: min(var(--picture-share, 60%), 17rem); min-width: 0 }
  .bench :global(.details) { flex: 1; align-self: center; min-width: 0; font-size: 0.85rem }
}
