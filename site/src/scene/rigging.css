.wire, .twist, .braces, .legs, .knot path { fill: none; stroke-linejoin: round }

.wire { stroke: var(--ink); stroke-width: 5.5 }
.twist { stroke: #f0d9a8; stroke-width: 2.5; stroke-dasharray: 7 2 }

.color-0 { fill: var(--red) }
.color-1 { fill: var(--cream) }
.color-2 { fill: var(--gold) }

.knot ellipse { fill: #e2b872; stroke: var(--ink); stroke-width: 2 }
.knot path { stroke: #e2b872; stroke-width: 4; stroke-linecap: round }

.braces { stroke: #53303a; stroke-width: 5 }
.legs { stroke: var(--ink); stroke-width: 12 }
.valance { fill: var(--red) }
.valance-stripes { stroke: var(--cream); stroke-width: 24; stroke-dasharray: 20 }
.deck { fill: var(--gold); stroke: var(--ink); stroke-width: 2.5 }
