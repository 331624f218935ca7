.move-sheet { display: flex; flex-direction: column; gap: 8px }

header { display: flex; align-items: center; gap: 6px }
h2 { flex: 1 }
p { margin: 0; font-size: 13px }
.site { font: 700 13px var(--lettering); overflow-wrap: anywhere }
.wasteful, .unfinished { padding: 5px 8px; background: var(--broken-wash); color: var(--broken) }

.lines { min-height: 0 }
.lines :global(table) { font-size: 12px }
.lines :global(:is(td, th)) { height: auto; padding: 5px 6px; white-space: normal }
.row-link { display: inline; width: auto; min-height: 0; padding: 0; font-weight: 700 }
.lines :global(tr:has([aria-current])) { --row-background: var(--donor-wash) }

/* The sheet takes its height from the drawing beside it, and its lines scroll. */
@media screen and (min-width: 1001px) {
  .move-sheet { position: absolute; inset: 0 }
}

@media screen and (max-width: 1000px) {
  .lines { max-height: 70vh }
}

/* A phone leaves out the job, which is plain from the other columns. */
@media screen and (max-width: 500px) {
  .lines :global(tr > :nth-child(3)) { display: none }
  .lines :global(:is(td, th)) { padding-inline: 3px }
}

@media print {
  header button { display: none }

  /* This is a box for the crew to tick. */
  .lines :global(td:first-child)::before {
    content: "";
    float: left;
    width: 13px;
    height: 13px;
    border: 1px solid;
  }
}
