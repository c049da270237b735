aside {
  grid-template-columns: minmax(0, 1fr);
  display: grid;
  gap: 14px;
  align-content: start;
  padding: 16px 20px;
}

section { display: grid; grid-template-columns: minmax(0, 1fr); gap: 8px; }

h2 {
  display: flex;
  justify-content: space-between;
  align-items: baseline;
  margin: 0;
  font: 700 0.8rem var(--font-sans);
  letter-spacing: 0.06em;
  text-transform: uppercase;
}

h2 small {
  color: var(--muted-foreground);
  font-size: 0.78rem;
  font-weight: 400;
  letter-spacing: 0;
  text-transform: none;
}

.stop-fields { display: grid; grid-template-columns: 1fr 1fr; gap: 8px; }
.stop-fields label { gap: 2px; font-size: 0.78rem; color: var(--muted-foreground); }
.stop-fields select { width: 100%; min-width: 0; font-size: 0.88rem; color: var(--foreground); }

.routes { display: grid; grid-template-columns: repeat(3, 1fr); gap: 6px; }

.route {
  display: flex;
  gap: 5px;
  align-items: center;
  min-height: 42px;
  padding: 4px 5px;
  border: 1px dashed var(--input);
  border-radius: 8px;
  text-align: start;
}

.route small { font-size: 0.7rem; line-height: 1.15; color: var(--muted-foreground); }
.route:disabled { opacity: 1; border-color: var(--border); }
.route:not([aria-pressed="true"]) .route-badge { background: var(--accent); color: var(--muted-foreground); }

.route[aria-pressed="true"] {
  border: 1px solid var(--route);
  background: color-mix(in srgb, var(--route) 9%, var(--card));
}

/* A finger that's dragged down the map scrolls the page. */
@media (pointer: coarse) { .for-mouse { display: none; } }
@media not (pointer: coarse) { .for-touch { display: none; } }
