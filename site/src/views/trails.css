g { pointer-events: none }

.trails { fill: none; stroke: var(--donor); stroke-width: 1.3; opacity: 0.8 }

.route, marker { fill: var(--gain) }
polyline { fill: none; stroke-linejoin: round }
.halo { stroke: var(--paper); stroke-width: 4.5 }
.line { stroke: var(--gain); stroke-width: 2.5; stroke-dasharray: 7 3 }

@media (prefers-reduced-motion: no-preference) {
  .line { animation: march 0.5s linear 10 }
}

@keyframes march {
  to { stroke-dashoffset: -10 }
}
