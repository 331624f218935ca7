.entry { display: grid; align-content: start; gap: 4px; min-width: 0 }
input { width: 100%; min-width: 0 }
p { margin: 0; font-size: 13px; line-height: 1.3; color: var(--broken) }

/* The note lies over the foot of the window. */
input, p { scroll-margin-bottom: 70px }
