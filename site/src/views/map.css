#map-frame { overflow-x: auto }
#map { display: block; width: 100%; max-width: none; user-select: none }

/* On a phone the map scrolls sideways, so that its panels stay large enough to touch. */
@media screen and (max-width: 1000px) {
  #map { min-width: 740px }
}

text { font: 11px var(--lettering); fill: var(--pencil) }

.grid text { text-anchor: middle }
.grid .row-number { font-size: 13px; font-weight: 700; fill: var(--ink) }
.grid circle { fill: none; stroke: var(--ink) }
.grid line { stroke: var(--rule); stroke-dasharray: 14 4 2 4 }

.tag .name { font-weight: 700; fill: var(--ink) }
.tag.dead, .tag.dead .name { fill: var(--broken) }

.position { cursor: pointer; outline: none }
.position:hover :global(rect), .position:focus-visible :global(rect) { stroke-width: 2 }

.outline, .cursor { fill: none; stroke: var(--ink); pointer-events: none }
.outline { stroke-width: 2.5 }
.cursor { stroke-width: 2 }

.ticked { fill: var(--donor-wash) }

.strip-box { cursor: pointer }
.strip-box text { text-anchor: end }
.strip-box .reach { fill: transparent }
.strip-box .box { fill: none; stroke: var(--pencil) }
.strip-box path { fill: none; stroke: var(--paper); stroke-width: 1.6 }
.strip-box[aria-checked="true"] .box { fill: var(--donor); stroke: var(--donor) }
.strip-box[aria-checked="true"] text, .strip-box:hover text { fill: var(--ink); font-weight: 700 }

.position.held { opacity: 0.3 }
.aim { fill: none; stroke: var(--new); stroke-width: 4; pointer-events: none }

@media print {
  .strip-box, .aim { display: none }
  .position.held { opacity: 1 }
}
