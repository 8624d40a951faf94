.chef { stroke: var(--ink); stroke-width: 2.5; stroke-linejoin: round; stroke-linecap: round; fill: none }

.white { fill: #fffaf0 }
.red { fill: var(--red) }
.gold { fill: var(--gold) }
.skin { fill: #f0b48a }
.nose { fill: #e88f72 }
.cheek { fill: #e88f72; stroke: none }
.hair, .shoe { fill: var(--ink) }
.buttons { stroke-width: 5 }
.pleats { stroke: #cdbfae; stroke-width: 2 }

.limb-edge { stroke-width: 17 }
.sleeve { stroke: #fffaf0; stroke-width: 12 }
.stripes { stroke: var(--red); stroke-width: 12; stroke-dasharray: 7; stroke-linecap: butt }
.far .sleeve { stroke: #cdbfae }
.far .stripes { stroke: #8f2626 }

.tire { stroke-width: 8 }
.rim { stroke: var(--gold); stroke-width: 3 }
.spoke { stroke: #f0d9a8; stroke-width: 1.2 }
.fork { stroke-width: 6 }

.tongs-edge { stroke-width: 6 }
.tongs { stroke: var(--gold); stroke-width: 2.6 }
