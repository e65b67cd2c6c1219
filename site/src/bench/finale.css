.finale { display: grid; gap: 0.75rem; margin: auto; padding: 1rem 0; text-align: center; animation: arrive 1.2s }
p { margin: 0 0 0.5rem; color: var(--faint) }

.bulb {
  display: grid;
  place-content: center;
  width: 6rem;
  height: 6rem;
  margin: 0 auto 1rem;
  border-radius: 50%;
  background: var(--lamp);
  box-shadow: 0 0 4rem 0.75rem #ffb34766;
  color: var(--night);
  font-size: 2.75rem;
}

@keyframes arrive { from { opacity: 0; scale: 0.92 } }
