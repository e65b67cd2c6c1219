.map { display: block; width: 100%; height: 100%; user-select: none; -webkit-tap-highlight-color: transparent }
.legend { fill: #8496c0; font-size: 10.5px }
