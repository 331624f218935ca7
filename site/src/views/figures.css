.figures { display: grid; gap: 8px }

dl { display: grid; grid-template-columns: 5fr 3fr 4fr; margin: 0 }

dd {
  margin: 0;
  font: 700 22px/1.3 var(--lettering);
  letter-spacing: -0.03em;
  word-spacing: -0.25em;
  white-space: nowrap;
}

dl div:first-child dd { color: var(--new) }
dl div:first-child dd.loss { color: var(--broken) }
p { margin: 0; font-size: 12px; line-height: 1.4; color: var(--pencil) }

.charts { display: grid; grid-template-columns: 1fr 1fr; gap: 8px }

.rivals { margin: 0; padding: 0; list-style: none; font-size: 12px }
.rivals li { display: flex; align-items: center; gap: 6px; margin: 0 }
.rivals li::before { content: ""; width: 16px }
.rivals span { margin-left: auto; font: 11px var(--lettering) }
.yours::before { border-top: 3px solid var(--new) }
.patched::before { border-top: 2px dashed var(--pencil) }
.suggested::before { border-top: 2px solid var(--gain) }
