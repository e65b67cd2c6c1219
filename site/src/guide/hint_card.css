.hint {
  position: relative;
  display: grid;
  grid-template-columns: 1fr auto;
  align-items: center;
  gap: 0.25rem 1rem;
  padding: 0.7rem 1rem;
  border: 1px solid var(--hint);
  border-radius: 12px;
  background: #10302f;
}

.unseen { visibility: hidden }
p { margin: 0; font-size: 1rem; line-height: 1.45 }

/* The page scrolls to this, which covers the hint, or as much of its start as the window holds. It
   takes in the border, and half a pixel more since the scroll is rounded. */
#hint-in-window { position: absolute; inset: -1.5px; max-height: 100dvh; pointer-events: none }

.hint strong { color: var(--hint) }
.hint button { grid-area: 1 / 2; background: var(--hint); color: var(--night) }
.correction { color: #ffb3b3 }

.sequel { grid-column: 1 / -1; font-size: 0.875rem }
ol { margin: 0; padding-inline-start: 1.5rem }
li, .sequel p { margin: 0 0 0.15rem; font-size: inherit; line-height: 1.35 }
li::marker { color: var(--hint); font-weight: 700 }
.conflict { color: #ffb3b3 }

@media (max-width: 52rem) {
  .hint { gap: 0.5rem; padding: 0.5rem 0.7rem }
  p { font-size: 0.875rem }
}
