.key {
  --swatch-width: 19px;
  display: flex;
  flex-wrap: wrap;
  gap: 4px 22px;
  margin: 0;
  padding: 5px 10px;
  list-style: none;
}

.key li {
  display: flex;
  align-items: center;
  gap: 5px;
  margin: 0;
  font: 11px var(--lettering);
  color: var(--pencil);
}

.title-block {
  display: grid;
  grid-template-columns: repeat(3, 1fr);
  gap: 1px;
  margin: 0;
  background: var(--rule);
}

.title-block div {
  display: grid;
  align-content: center;
  padding: 3px 8px;
  background: var(--paper);
}

.whole { grid-column: span 3 }
.double { grid-column: span 2 }

dt {
  font: 10px var(--lettering);
  letter-spacing: 0.07em;
  text-transform: uppercase;
  color: var(--pencil);
}

dd { margin: 0; font: 700 12px/1.5 var(--lettering) }
#site { overflow-wrap: anywhere }
