.matches { display: grid; grid-template-columns: repeat(3, 1fr); gap: 6px }

button {
  --swatch-width: 28px;
  justify-content: start;
  gap: 6px;
  height: auto;
  padding: 4px;
  font-size: 12px;
  line-height: 1.3;
  text-align: start;
}

small { display: block; font: 11px var(--lettering); color: var(--pencil) }
p { margin: 0; font-size: 12px; color: var(--pencil) }
