aside {
  display: flex;
  flex-direction: column;
  gap: 0.95rem;
  padding: 1.4rem 1.4rem 1rem;
  overflow-y: auto;
  color: #eef1fb;
  background: #0d1326;
  border-right: 1px solid var(--rule);
}

h1 { margin: 0 0 0.35rem; font-size: 1.65rem; font-weight: 500; color: var(--brass); }
p { margin: 0; font-size: 0.82rem; line-height: 1.45; color: var(--dim); }

h2, dt {
  margin: 0;
  font: 600 0.68rem var(--font-sans);
  letter-spacing: 0.09em;
  text-transform: uppercase;
  color: var(--dim);
}

dl { display: grid; grid-template-columns: 1.15fr 0.9fr 1fr; margin: 0; padding: 0.7rem 0 0.55rem; border-block: 1px solid var(--rule); }
dd { margin: 0; font-size: 1.25rem; font-variant-numeric: tabular-nums; }

section { display: grid; gap: 0.3rem; }
section header { display: flex; align-items: center; justify-content: space-between; height: 1.25rem; }

button.link { display: inline-flex; align-items: center; gap: 0.3rem; font-size: 0.82rem; color: var(--brass); text-decoration: none; }
button.link:hover, button.link.busy { color: white; }

.segmented { display: flex; width: 100%; background: #161e3a; }
.segmented button { flex: 1; min-width: 0; padding-inline: 0.2rem; color: #c3cbe6; }
.segmented button[aria-pressed="true"] { color: #171204; background: var(--brass); }
.segmented .picture { height: 2.4rem; }
.segmented .picture svg { width: 1.9rem; height: 1.9rem; fill: currentColor; }
.segmented .swatch[aria-pressed="true"] { background: #0d1326; box-shadow: inset 0 0 0 1.5px var(--brass); }

footer { display: flex; align-items: center; gap: 1rem; margin-top: auto; }
