.page { max-width: 1640px; margin: 0 auto; padding: 0 16px 16px }

header { display: flex; flex-wrap: wrap; align-items: center; gap: 6px 24px; padding: 10px 0 }
h1 { margin: 0; font: 700 16px var(--lettering); letter-spacing: 0.06em; text-transform: uppercase }

main { display: grid; grid-template-columns: minmax(0, 1fr) 360px; gap: 14px; align-items: start }

.alert { margin-bottom: 10px }

.margin { background: var(--paper); border: 1px solid var(--ink) }
.margin > :global(section) { padding: 12px 14px }
.margin > :global(section + section) { border-top: 1px solid var(--ink) }

@media (max-width: 1000px) {
  .page { padding-inline: 8px }
  main { grid-template-columns: minmax(0, 1fr) }
}
