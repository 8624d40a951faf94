path { stroke-linecap: round; stroke-linejoin: round }

.balance-line { color: #ffd75e; transition: color 0.2s }
.balance-line.held { color: #8df5bd }
.dots { stroke: currentColor; stroke-width: 4.5; stroke-dasharray: 0.1 12 }
.dots.shadow { stroke: var(--ink); stroke-width: 7; opacity: 0.55 }
.pointer { fill: currentColor; stroke: var(--ink); stroke-width: 2 }

.lean-gauge { fill: none }
.edge { stroke: var(--ink); stroke-width: 14 }
.safe { stroke: var(--cream); stroke-width: 6 }
.danger { stroke: #ff5a4a; stroke-width: 7 }
circle { fill: var(--gold); stroke: var(--ink); stroke-width: 3.5 }
.worrying circle { fill: #ff5a4a }
