/* A phone has room for only the icons, but a screen reader still gets the words. */
@media (max-width: 640px) {
  .toolbar { --gap: 2px; width: 100% }
  .primary { margin-left: auto }
  span { position: absolute; width: 1px; height: 1px; overflow: hidden; clip-path: inset(50%) }
}
