.target { fill: transparent; cursor: pointer; outline: none }
.target:focus-visible { stroke: white; stroke-width: 1.5; stroke-dasharray: 3 2 }

@media (hover: hover) {
  .target:hover { fill: #ffffff12 }
}
