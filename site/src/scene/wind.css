path { fill: none; stroke: #fff; stroke-width: 2.5; stroke-linecap: round }
