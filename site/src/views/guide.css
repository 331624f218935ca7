.guide { display: grid; gap: 8px; font-size: 13px; line-height: 1.4 }
p { margin: 0 }

ol { display: grid; gap: 8px; margin: 0; padding: 0; list-style: none }
li { position: relative; margin: 0; padding-left: 32px }

header {
  display: flex;
  justify-content: space-between;
  align-items: center;
  gap: 12px;
  min-height: 22px;
}

small { font: 12px var(--lettering); color: var(--donor) }
strong { display: block; color: var(--broken) }

li::before {
  content: counter(list-item);
  position: absolute;
  left: 0;
  width: 22px;
  border: 1px solid var(--ink);
  border-radius: 50%;
  font: 700 12px/20px var(--lettering);
  text-align: center;
}

li.done::before {
  content: "✓";
  border-color: var(--gain);
  background: var(--gain);
  color: var(--paper);
}

li.done small { color: var(--gain) }

@media (min-width: 1001px) {
  .brief { margin-top: auto }
  .brief :is(h2, p) { display: none }
  .brief ol { gap: 3px }
}
