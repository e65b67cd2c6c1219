.trial {
  grid-area: trial;
  display: flex;
  align-items: center;
  gap: 0.5rem;
  padding: 0.3rem 0.3rem 0.3rem 0.8rem;
  border: 1px solid var(--edge);
  border-radius: 14px;
  color: var(--faint);
  outline: none;
}

.trial.open { border: 1px dashed var(--supposed); color: var(--supposed) }
p { margin: 0; margin-inline-end: auto }
button { flex: none }
