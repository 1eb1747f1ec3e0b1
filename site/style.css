@import "stet/look";

@palette { color: #e6c98a; gray: cool }

:root {
  --radius: 7px;
  --font-size: 14px;
  --font-heading: "Iowan Old Style", "Palatino Linotype", Palatino, Georgia, serif;
  --brass: #e6d3a8;
  --dim: #9aa5c7;
  --rule: #232c4d;
}

html, body { height: 100%; background: #0b1020; }

main { display: grid; grid-template: 100dvh / 20.5rem 1fr; }
.stage { position: relative; grid-area: 1 / 2; min-width: 0; }
.stage canvas { position: absolute; inset: 0; width: 100%; height: 100%; touch-action: none; cursor: crosshair; }
.stage.on-knob canvas { cursor: grab; }
.cursor { position: absolute; inset: 0; width: 100%; height: 100%; pointer-events: none; filter: drop-shadow(0 0 1px black) drop-shadow(0 0 2px black); }
.cursor circle { fill: none; stroke: white; stroke-width: 0.008; }
.cursor.held circle { fill: #ffffff80; }
.notice { position: absolute; inset: 45% 0 auto; text-align: center; }

.caption {
  position: absolute;
  inset: auto auto 1.2rem 1.5rem;
  max-width: 30%;
  margin: 0;
  font: italic clamp(0.8rem, 1.5vw, 1.3rem) / 1.3 var(--font-heading);
  color: var(--brass);
  pointer-events: none;
}

/* Messages lie over the panel's title, so that they hide none of the pavement. */
:root { --message-inset: 0.4rem auto auto 0.5rem; --message-width: 19.5rem; }
.toasts { --toasts-inset: var(--message-inset); width: var(--message-width); }
.toast { width: 100%; padding-block: 0.35rem; color: #eef1fb; background: #1d2850; border-color: var(--brass); }

/* The list moves into a dialog that's open, and then keeps to the bottom, clear of its title. */
dialog[open] .toasts { --toasts-inset: auto auto 0.4rem 0.5rem; }

/* On a phone the pavement comes first, and the controls scroll beneath it. */
@media (max-width: 700px) {
  :root {
    --stage-height: min(110vw, 60dvh);
    --message-inset: calc(var(--stage-height) + 0.4rem) auto auto 0.5rem;
    --message-width: calc(100vw - 1rem);
  }

  main { grid-template: var(--stage-height) minmax(0, 1fr) / 100%; height: 100dvh; }
  .stage { grid-area: 1 / 1; }
}

dialog { color: #eef1fb; background: #121a33; border-color: var(--rule); }
dialog :is(h2, h3) { font-weight: 500; color: var(--brass); outline: none; }
dialog p { color: #c3cbe6; }
dialog footer button { color: #171204; background: var(--brass); }
dialog.help { width: 34rem; }
dialog.link-to-copy { inset: var(--message-inset); width: var(--message-width); max-width: none; margin: 0; }
dialog.link-to-copy input { width: 100%; }
dialog.link-to-copy::backdrop { background: none; backdrop-filter: none; }
