.bay { position: relative; display: flex; flex-direction: column; gap: 6px; height: 132px; padding: 8px 10px }
#scrap { --swatch-width: 20px }

header { display: flex; justify-content: space-between; align-items: baseline; gap: 8px }
.count { font: 12px var(--lettering) }

.pile { display: flex; flex-wrap: wrap; align-content: start; gap: 2px; overflow-y: auto; user-select: none }
.pile p { margin: 0; font-size: 12px; color: var(--pencil) }

/* The new panels stand on edge, behind the one that's next to go. */
.pallet { display: flex; gap: 2px; height: 36px; margin-right: 8px }
.pallet i { width: 3px; margin-block: 1px; background: var(--new); transition: background 0.25s }
.pallet i.taken { background: var(--rule) }
