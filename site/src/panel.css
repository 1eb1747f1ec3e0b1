aside {
  display: flex;
  flex-direction: column;
  gap: 0.95rem;
  padding: 1.4rem 1.4rem 1rem;
  overflow-y: auto;
  color: #eef1fb;
  background: #0d1326;
  border-right: 1px solid var(--rule);
}

h1 { margin: 0 0 0.35rem; font-size: 1.65rem; font-weight: 500; color: var(--brass); }
p { margin: 0; font-size: 0.82rem; line-height: 1.45; color: var(--dim); }

section p { margin-top: 0.35rem; }

h2, dt {
  margin: 0 0 0.3rem;
  font: 600 0.68rem var(--font-sans);
  letter-spacing: 0.09em;
  text-transform: uppercase;
  color: var(--dim);
}

dl { display: grid; grid-template-columns: 1.15fr 0.9fr 1fr; margin: 0; padding: 0.7rem 0 0.55rem; border-block: 1px solid var(--rule); }
dt { margin: 0; }
dd { margin: 0; font-size: 1.25rem; font-variant-numeric: tabular-nums; }

.segmented { display: flex; width: 100%; background: #161e3a; }
.segmented button { flex: 1; min-width: 0; padding-inline: 0.2rem; color: #c3cbe6; }
.segmented button[aria-pressed="true"] { color: #171204; background: var(--brass); }
.segmented button:has(> svg) { height: 2.5rem; }
.segmented svg { width: 1.9rem; height: 1.9rem; fill: currentColor; }

footer { display: flex; align-items: center; gap: 1rem; margin-top: auto; }
footer button { color: #c3cbe6; background: #161e3a; border-color: var(--rule); }
footer button.busy { color: var(--brass); border-color: var(--brass); }
