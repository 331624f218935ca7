.page { max-width: 1560px; margin: 0 auto; padding: 0 16px 16px }

header { display: flex; flex-wrap: wrap; align-items: center; gap: 6px 28px; padding: 8px 0 }
h1 { margin: 0; font: 700 16px var(--lettering); letter-spacing: 0.06em; text-transform: uppercase }

.alert { margin-bottom: 10px }

.spread { display: grid; grid-template-columns: minmax(0, 1fr); gap: 14px; margin: 0; padding: 0 }

.margin { position: relative; background: var(--paper); border: 1px solid var(--ink) }
.margin > :global(section) { padding: 12px 14px }
.margin > :global(section + section) { border-top: 1px solid var(--ink) }

@media screen and (min-width: 1001px) {
  .showing-plan { grid-template-columns: minmax(0, 1fr) 360px }
  .showing-sheet { grid-template-columns: minmax(0, 1fr) 480px }
}

@media (max-width: 1000px) {
  .page { padding-inline: 8px }
}

/* The map is the first sheet of paper, and the moves follow it. */
@media print {
  header { display: none }
  .page { padding: 0; print-color-adjust: exact }
  .spread { display: block }
  .margin { border: 0 }
  .showing-sheet .margin { break-before: page }
}
