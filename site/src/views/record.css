.record { align-self: start; background: var(--paper); border: 2px solid var(--ink) }
.record > :global(* + *) { border-top: 1px solid var(--ink) }

.yard { display: grid; grid-template-columns: 44fr 29fr minmax(190px, 27fr) }
.surveyed { grid-template-columns: 73fr minmax(190px, 27fr) }
.yard > :global(* + *) { border-left: 1px solid var(--ink) }

.note {
  position: sticky;
  bottom: 0;
  display: flex;
  align-items: center;
  gap: 12px;
  min-height: 36px;
  padding: 4px 10px;
  background: var(--paper);
}

.note p { flex: 1; margin: 0; font-size: 13px; overflow-wrap: anywhere }

/* A file can send many panels to scrap, and naming them all mustn't cover the map. */
.note p { max-height: 8em; overflow-y: auto }

@media print {
  .note { display: none }
}

@media screen and (max-width: 640px) {
  .note { min-height: 50px }
  .yard { grid-template-columns: 1fr }
  .yard > :global(* + *) { border-left: 0; border-top: 1px solid var(--ink) }
}
