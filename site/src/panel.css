aside {
  display: flex;
  flex-direction: column;
  gap: 0.55rem;
  padding: 0.9rem 1.1rem 0.7rem;
  overflow-y: auto;
  color: #eef1fb;
  background: #0d1326;
  border-right: 1px solid var(--rule);
}

h1 { margin: 0 0 0.35rem; font-size: 1.65rem; font-weight: 500; color: var(--brass); }
p { margin: 0; font-size: 0.82rem; line-height: 1.45; color: var(--dim); }

h2, dt {
  margin: 0;
  font: 600 0.68rem var(--font-sans);
  letter-spacing: 0.09em;
  text-transform: uppercase;
  color: var(--dim);
}

dl { display: grid; grid-template-columns: 1.15fr 0.9fr 1fr; margin: 0; padding: 0.55rem 0 0.4rem; border-block: 1px solid var(--rule); }
dd { margin: 0; font-size: 1.25rem; font-variant-numeric: tabular-nums; }

section { display: grid; gap: 0.3rem; }
section header { display: flex; align-items: center; justify-content: space-between; gap: 1rem; height: 1.25rem; }

button.link { display: inline-flex; align-items: center; gap: 0.3rem; font-size: 0.82rem; color: var(--brass); text-decoration: none; }
button.link:hover, button.link.busy { color: white; }

.segmented { display: flex; width: 100%; background: #161e3a; }
.segmented button { flex: 1; min-width: 0; padding-inline: 0.2rem; color: #c3cbe6; }
.segmented button[aria-pressed="true"] { color: #171204; background: var(--brass); }
.segmented .picture { height: 2.1rem; }
.segmented .picture svg { width: 1.75rem; height: 1.75rem; fill: currentColor; }
.segmented .swatch[aria-pressed="true"] { background: #0d1326; box-shadow: inset 0 0 0 1.5px var(--brass); }

.deeds { display: flex; gap: 0.3rem; }
.deeds button { flex: auto; gap: 0.3rem; padding-inline: 0.3rem; font-size: 0.82rem; color: var(--brass); background: #161e3a; border-color: var(--rule); }
.deeds button:hover { color: white; border-color: var(--brass); }

footer { display: flex; align-items: center; gap: 1rem; margin-top: auto; }
