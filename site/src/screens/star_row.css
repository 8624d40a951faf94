svg { width: 3em; max-width: 100%; height: 1em }
path { fill: none; stroke: currentColor; stroke-width: 1.5; stroke-linejoin: round }

/* Set --star wherever gold wouldn't stand out. */
.earned { fill: var(--star, #ffc629) }

/* Forced colors change what's behind a drawing, and leave its own paint alone. */
@media (forced-colors: active) {
  path { stroke: CanvasText }
  .earned { fill: CanvasText }
}
