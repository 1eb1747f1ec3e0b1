.gallery { width: 58rem; }
.close { position: absolute; inset: 1rem 1rem auto auto; color: var(--brass); }

.shelves { display: grid; grid-template-columns: 1fr 13.6rem; gap: 1.1rem; }
#recent { padding-left: 1.1rem; border-left: 1px solid var(--rule); }

@media (max-width: 700px) {
  .shelves { grid-template-columns: 100%; }
  #recent { padding: 1.1rem 0 0; border-left: none; border-top: 1px solid var(--rule); }
}

section { outline: none; }
header { display: flex; align-items: baseline; gap: 0.6rem; margin-bottom: 0.8rem; }
h2 { margin: 0; }
section p { margin: 0; font-size: 0.82rem; color: var(--dim); }
.vacant { padding: 2.5rem 1rem; text-align: center; border: 1px dashed var(--rule); border-radius: var(--radius); }

ul { display: grid; grid-template-columns: repeat(auto-fill, minmax(6rem, 1fr)); gap: 0.4rem; margin: 0; padding: 0; list-style: none; }
li { position: relative; margin: 0; }

.open {
  display: grid;
  justify-items: center;
  gap: 0;
  width: 100%;
  padding: 0.3rem;
  font-size: 0.82rem;
  line-height: 1.25;
  background: #0b1020;
  border: 1px solid var(--rule);
  border-radius: var(--radius);
}

.open:hover { border-color: var(--brass); }
.open small { font-size: 0.72rem; color: var(--dim); }

.remove { position: absolute; inset: 0 0 auto auto; display: grid; place-items: center; width: 1.6rem; height: 1.6rem; font-size: 0.8rem; color: var(--dim); border-radius: var(--radius); }
.remove:hover { color: #171204; background: var(--brass); }
