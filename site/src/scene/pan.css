.iron { fill: #33303d; stroke: var(--ink); stroke-width: 4; stroke-linejoin: round }
.rim { fill: #232029; stroke: #9c98a8; stroke-width: 3 }
.floor { fill: #46424f }
