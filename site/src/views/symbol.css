rect { fill: var(--face); stroke: var(--edge); stroke-width: 0.8; transition: fill 0.25s }
.tone-gap rect { stroke-dasharray: 3 3; stroke-width: 1.2 }
text { fill: var(--figure); font: 12px var(--lettering); text-anchor: middle }
.tone-weak text { font-weight: 700; text-decoration: underline }
.crack { fill: none; stroke: var(--broken); stroke-linejoin: round }
.moved { fill: var(--donor) }
.swatch { display: block; flex: none; width: var(--swatch-width, 30px); height: auto }
