svg { width: 3em; max-width: 100%; height: 1em }
path { fill: #eadfc8; stroke: #b3a48c; stroke-width: 1.5; stroke-linejoin: round }
.earned { fill: #ffc629; stroke: var(--ink) }
