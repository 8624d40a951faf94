.track { fill: #fffaf0; stroke: var(--ink); stroke-width: 2.5 }
.wanted { fill: #4fc48f }
.done { fill: #b8641f }
.span { fill: #6fc3f7; stroke: var(--ink); stroke-width: 2.5 }
.needle { fill: var(--ink) }
