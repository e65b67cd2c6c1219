/* The strip keeps its height, so that the map doesn't jump when a hint opens. */
.caption { grid-area: caption; display: grid; align-items: center; min-height: 4.75rem; outline: none }
p { margin: 0; font-size: 1rem; line-height: 1.45 }
.advice { max-width: 48rem; margin: auto; color: #c5d0ec; text-align: center; text-wrap: balance }

.hint {
  display: flex;
  align-items: center;
  justify-content: space-between;
  gap: 1rem;
  padding: 0.7rem 1rem;
  border: 1px solid var(--hint);
  border-radius: 12px;
  background: #10302f;
}

.hint ol { margin: 0.25rem 0; padding-inline-start: 1.5rem }
.hint li { margin: 0 }
.hint li::marker { color: var(--hint); font-weight: 700 }
.hint strong { color: var(--hint) }
.hint button { flex: none; background: var(--hint); color: var(--night) }
.correction { color: #ffb3b3 }

@media (max-width: 52rem) {
  .caption { min-height: 0 }
  p { font-size: 0.875rem }
  .advice { text-align: start; text-wrap: wrap }
  .hint { gap: 0.5rem; padding: 0.5rem 0.7rem }
}
