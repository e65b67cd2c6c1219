/* The strip has room for a short hint, so that the map doesn't jump when one opens. */
.caption { grid-area: caption; display: grid; align-items: center; min-height: 4.75rem; outline: none }
.advice, .caption > :global(.hint) { grid-area: 1 / 1 }
.advice { max-width: 48rem; margin: auto; color: #c5d0ec; font-size: 1rem; line-height: 1.45; text-align: center; text-wrap: balance }
.unseen { visibility: hidden }

@media (max-width: 52rem) {
  .caption { min-height: 0 }
  .advice { font-size: 0.875rem; text-align: start; text-wrap: wrap }
}
