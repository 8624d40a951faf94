.steam path { fill: none; stroke: #fff; stroke-width: 4; stroke-linecap: round; opacity: 0.45 }
.smoke path { stroke: #1b1418; stroke-width: 9 }

@media (prefers-reduced-motion: no-preference) {
  .steam path { animation: rise 1.1s linear infinite }
}

@keyframes rise {
  from { opacity: 0 }
  30% { opacity: 0.65 }
  to { opacity: 0; transform: translateY(-44px) }
}
