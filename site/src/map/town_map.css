.map { display: block; width: 100%; height: 100%; margin: auto; user-select: none; -webkit-tap-highlight-color: transparent }
.legend { fill: #8496c0; font-size: 10.5px }

@media (max-width: 52rem) {
  .map { height: auto; max-height: max(55vh, 20rem) }
}
