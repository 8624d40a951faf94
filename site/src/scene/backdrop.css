/* Each act sets these colors, in style.css. */
stop, path { transition: stop-color 1s, fill 1s, opacity 1s }

.sky-top { stop-color: var(--sky-top) }
.sky-middle { stop-color: var(--sky-middle) }
.sky-low { stop-color: var(--sky-low) }

.sun { translate: 0 var(--sun-height); transition: translate 1.5s }
.stars { stroke: #fff6dd; stroke-width: 2.4; stroke-linecap: round; opacity: calc(var(--night) - 0.3) }
.cloud { fill: color-mix(in srgb, var(--sky-low), white 45%); opacity: calc(0.75 - var(--night) * 0.55) }

.far-town { fill: color-mix(in srgb, var(--town) 35%, var(--sky-low)) }
.middle-town { fill: color-mix(in srgb, var(--town) 70%, var(--sky-middle)) }
.near-town { fill: var(--town) }

.windows { fill: #ffd98a; opacity: calc(0.18 + var(--night) * 0.5) }
.windows.dim { opacity: calc(0.12 + var(--night) * 0.25) }
