.dragged { position: fixed; inset: 0; z-index: 10; overflow: hidden; pointer-events: none }

.lifted {
  position: absolute;
  left: var(--x);
  top: var(--y);
  translate: -50% -50%;
  rotate: -6deg;
  filter: drop-shadow(0 3px 4px #0006);
}

/* It's above the pointer, where a finger doesn't hide it, and it stays inside the window. */
.preview {
  position: absolute;
  left: clamp(4px, var(--x) - 115px, 100% - 234px);
  top: max(var(--y) - 32px, 90px);
  translate: 0 -100%;
  width: 230px;
  padding: 6px 9px;
  border-radius: var(--radius);
  background: var(--ink);
  color: var(--paper);
}

p { margin: 0; font-size: 12px; line-height: 1.35 }
p + p { font: 700 12px/1.5 var(--lettering) }
