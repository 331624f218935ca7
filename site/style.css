@import "stet/look";

@palette { color: #1f4fa8; gray: cool; buttons: ink }

/* The page is ink on drafting paper, or a blueprint in the dark. */
:root {
  --radius: 3px;
  --font-size: 14px;
  --spacing: 3.5px;
  --lettering: ui-monospace, "SF Mono", Menlo, Consolas, "Liberation Mono", monospace;

  --desk: light-dark(#efece4, #0b1522);
  --paper: light-dark(#fffefa, #112136);
  --ink: light-dark(#1d2733, #e3ecf7);
  --pencil: light-dark(#5f6873, #9db0c8);
  --rule: light-dark(#d3d1c8, #30455f);

  --background: var(--paper);
  --new: light-dark(#1f4fa8, #7db4ff);
  --broken: light-dark(#bd2d22, #ff8c7f);
  --broken-wash: light-dark(#fde7e2, #47222a);
  --donor: light-dark(#a85c00, #ffbe55);
  --donor-wash: light-dark(#ffe9bd, #4a3a1c);
  --gain: light-dark(#1b7040, #6fdc9f);
}

html, body { background: var(--desk); color: var(--ink) }

@media print {
  :root { color-scheme: light; --desk: white; --paper: white }
}

.caption {
  margin: 0;
  font: 600 11px/1.4 var(--lettering);
  letter-spacing: 0.07em;
  text-transform: uppercase;
  color: var(--pencil);
}

/* A panel has the same colors wherever it's drawn. A stronger original is a deeper gray. */
.tone-weak { --face: light-dark(#fffefa, #112136); --edge: var(--pencil); --figure: var(--ink) }
.tone-low { --face: light-dark(#e9edf0, #1f344e); --edge: var(--pencil); --figure: var(--ink) }
.tone-middle { --face: light-dark(#d0d9e1, #2f4a6b); --edge: var(--pencil); --figure: var(--ink) }
.tone-high { --face: light-dark(#b2c1cf, #426289); --edge: var(--pencil); --figure: var(--ink) }
.tone-higher { --face: light-dark(#96aabd, #5577a3); --edge: var(--pencil); --figure: light-dark(#1d2733, #fff) }
.tone-very_high { --face: light-dark(#7c92a8, #8096b0); --edge: var(--pencil); --figure: #111a24 }
.tone-highest { --face: light-dark(#5c7187, #a5b4c6); --edge: var(--pencil); --figure: var(--paper) }
.tone-new { --face: var(--new); --edge: var(--new); --figure: var(--paper) }
.tone-broken { --face: var(--broken-wash); --edge: var(--broken); --figure: var(--broken) }
.tone-gap { --face: transparent; --edge: var(--broken); --figure: var(--broken) }
