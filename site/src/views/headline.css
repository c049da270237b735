.headline {
  display: grid;
  gap: 16px;
  padding: 28px 32px;
  border-radius: 14px;
  background: var(--sign);
  color: #f6f1e7;
}

p, h2, dl, dd { margin: 0; }

.trip { color: var(--sign-lamp); font-size: 0.9rem; font-weight: 600; }

.what-if { justify-self: start; padding: 4px 12px; border-radius: 8px; background: var(--sign-lamp); color: #16233a; font-weight: 700; }

h2 { color: inherit; font-family: var(--font-heading); font-size: clamp(1.45rem, 2.7vw, 2.3rem); line-height: 1.18; }
h2 span { display: block; }
h2 em { color: #ff8a63; font-style: normal; white-space: nowrap; }

.caveat { max-width: 46rem; color: var(--sign-lamp); font-weight: 600; }

.waits { display: grid; gap: 6px; }
.waits div { display: grid; grid-template-columns: 11.5rem 1fr; align-items: center; color: #c5cbd6; }
.waits dt { color: inherit; font-size: inherit; }
.waits dd { display: flex; gap: 10px; align-items: center; font-weight: 700; white-space: nowrap; }
.waits .felt { color: #ff8a63; }
.waits .felt dt { font-weight: 700; }

.bar { height: 16px; border-radius: 0 4px 4px 0; background: #6b7a90; transition: width 0.25s; }
.felt .bar { background: #ff8a63; }

.because { max-width: 46rem; color: #c5cbd6; }
.because strong { color: #f6f1e7; }

@media (max-width: 560px) {
  .headline { padding: 20px 16px; }
  .waits div { grid-template-columns: 1fr; }
}
