<svg xmlns="http://www.w3.org/2000/svg" viewBox="-16 -16 32 32">
  <circle r="14.5" fill="#0a1022" stroke="#ffc857" stroke-width="3"/>
  <path d="M0 -12 L4.5 -2 A5 5 0 1 1 -4.5 -2 Z" fill="#ffc857" transform="rotate(60)"/>
</svg>
