.pole { fill: none; stroke: #8a5632; stroke-width: 8 }
.cup { fill: #c98a35; stroke: var(--ink); stroke-width: 2.5; stroke-linejoin: round }
.cup-band { stroke: var(--ink); stroke-width: 2 }
.ember { fill: #ffe08a; opacity: 0 }

@media (prefers-reduced-motion: no-preference) {
  .flame { animation: flicker 0.7s ease-in-out infinite }
  .ember { animation: drift 1.6s ease-out infinite }
}

@keyframes flicker {
  25% { transform: scale(0.94, 1.1) skewX(4deg) }
  50% { transform: scale(1.04, 0.94) skewX(-2deg) }
  75% { transform: scale(0.97, 1.06) skewX(-5deg) }
}

@keyframes drift {
  from { opacity: 1 }
  to { transform: translate(8px, -140px) }
}
