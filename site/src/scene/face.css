.face { stroke-linejoin: round; stroke-linecap: round }

.surface { stroke: #5a341b; stroke-opacity: 0.55; stroke-width: 2.5 }
.toast .surface { stroke: #96592a; stroke-opacity: 0.9; stroke-width: 6 }

.ring { fill: none; stroke: #fff3d0; stroke-opacity: 0.2; stroke-width: 3; stroke-dasharray: 46 9 20 12 }
.bubbles { stroke: #5a341b; stroke-opacity: 0.2; stroke-width: 4 }
.fat { fill: none; stroke: #fff0dc; stroke-opacity: 0.45; stroke-width: 4.5 }
.yolk { fill: #ffb81f; fill-opacity: 0.85; stroke: #e08a12; stroke-width: 2 }
.shine { fill: none; stroke: #fff6d0; stroke-width: 4 }
