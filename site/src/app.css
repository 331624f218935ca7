/* The map grows with the window, but only while the whole drawing fits its height. */
.page {
  max-width: max(1240px, (100vh - 275px) * 1.66 + 410px);
  margin: 0 auto;
  padding: 0 16px 16px;
}

header { display: flex; flex-wrap: wrap; align-items: center; gap: 6px 28px; padding: 8px 0 }
h1 { margin: 0; font: 700 16px var(--lettering); letter-spacing: 0.06em; text-transform: uppercase }

.alert { margin-bottom: 10px }

.spread { display: grid; grid-template-columns: minmax(0, 1fr); gap: 14px; margin: 0; padding: 0 }

.margin {
  position: relative;
  display: flex;
  flex-direction: column;
  background: var(--paper);
  border: 1px solid var(--ink);
}

.margin > :global(section) { padding: 11px 14px }
.margin > :global(section + section) { border-top: 1px solid var(--ink) }

@media screen and (min-width: 1001px) {
  .showing-plan, .showing-survey { grid-template-columns: minmax(0, 1fr) max(360px, 27%) }
  .showing-sheet { grid-template-columns: minmax(0, 1fr) 480px }
}

@media screen and (max-width: 1000px) {
  .page { padding-inline: 8px }

  /* The inspector is fixed to the bottom of the window here, so leave room to scroll past it. */
  .showing-plan { padding-bottom: 280px }

  /* Above the sheet there's just a small map, so that a walk-through shows both at once. */
  .showing-sheet :global(:is(.key, .yard)) { display: none }
  .showing-sheet :global(#map) { min-width: 0 }
}

/* The map is the first sheet of paper, and the moves follow it. */
@media print {
  header { display: none }
  .page { padding: 0; print-color-adjust: exact }
  .spread { display: block }
  .margin { display: block; border: 0 }
  .showing-sheet .margin { break-before: page }
}
