.track { fill: #fffaf0; stroke: var(--ink); stroke-width: 2.5 }
.wanted { fill: #4fc48f }
.done { fill: #b8641f }
.needle { fill: var(--ink) }
