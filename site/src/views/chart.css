svg { width: 100%; overflow: visible }
text { font: 10px var(--lettering); fill: var(--pencil) }
.tick { text-anchor: end }
.title { text-anchor: middle }

line { stroke: var(--rule); stroke-width: 0.7 }
line.zero { stroke: var(--ink) }

polyline { fill: none; stroke-linejoin: round }
.patched { stroke: var(--pencil); fill: var(--paper) }
.patched polyline { stroke-dasharray: 3 2 }
.suggested { stroke: var(--gain); fill: var(--paper) }
.yours { stroke: var(--new); stroke-width: 2; fill: var(--new) }
