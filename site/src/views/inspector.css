.inspector { display: grid; gap: 8px }

header { display: flex; align-items: center; gap: 6px }
header .caption { flex: 1 }
header button { margin: -6px -6px -6px 0 }
header:not(:first-child) { margin-top: 4px; padding-top: 10px; border-top: 1px solid var(--rule) }
strong { font: 700 14px var(--lettering) }
p { margin: 0; font-size: 13px }

.bars {
  position: relative;
  display: flex;
  align-items: end;
  gap: 4px;
  height: 54px;
  border-bottom: 1px solid var(--ink);
}

.bar { position: relative; flex: 1; background: var(--face); border: 1px solid var(--edge) }
.bar.selected { outline: 2px solid var(--ink); outline-offset: -1px }

.bar span {
  position: absolute;
  inset: auto 0 3px;
  text-align: center;
  font: 11px var(--lettering);
  color: var(--figure);
}

.level { position: absolute; inset-inline: -5px; border-top: 2px dashed var(--donor) }

.buttons { display: flex; flex-wrap: wrap; gap: 6px }
.buttons button { flex: auto }

/* On a narrow screen this lies over the page, and gets out of the way of a panel that's in hand. */
@media screen and (max-width: 1000px) {
  .inspector {
    position: fixed;
    inset: auto 0 0;
    z-index: 5;
    background: var(--paper);
    box-shadow: 0 -4px 16px #0003;
  }

  .inspector.carrying, .bars { display: none }
}
