.bay {
  position: relative;
  display: flex;
  flex-direction: column;
  gap: 6px;
  min-height: 76px;
  padding: 8px 10px;
}

#scrap { --swatch-width: 18px }

header {
  display: flex;
  flex-wrap: wrap;
  justify-content: space-between;
  align-items: baseline;
  gap: 0 8px;
}

.count { font: 12px var(--lettering) }

.pile {
  display: flex;
  flex-wrap: wrap;
  align-content: start;
  gap: 2px;
  overflow-y: auto;
  user-select: none;
}

.pile p { margin: 0; font-size: 12px; color: var(--pencil) }

/* The new panels stand on edge, behind the one that's next to go. */
.pallet { display: flex; gap: 2px; height: 36px; margin-right: 8px }
.pallet i { width: 3px; margin-block: 1px; background: var(--new); transition: background 0.25s }
.pallet i.taken { background: var(--rule) }

/* A large pallet is packed closer, to leave room for the survivors. */
.pallet.large { gap: 0.6px }
.pallet.large i { width: 1px }

.loose { width: auto; min-height: 0; padding: 0; cursor: grab }
.loose.held { opacity: 0.3 }

.landing {
  position: absolute;
  inset: 4px;
  display: grid;
  place-items: center;
  width: auto;
  height: auto;
  border: 1px dashed var(--pencil);
  background: color-mix(in srgb, var(--paper) 85%, transparent);
  font: 700 13px var(--lettering);
}

.landing.aimed { border: 3px solid var(--new) }

/* The drawing keeps its size as the piles grow. */
@media screen and (min-width: 641px) {
  .bay { height: 132px }
}

@media print {
  .landing { display: none }
  .loose.held { opacity: 1 }
}
