.copy-summary { display: grid; grid-template-columns: auto minmax(0, 1fr); gap: 10px 12px; align-items: center; }

p { margin: 0; color: var(--sign-lamp); font-size: 0.9rem; font-weight: 600; line-height: 1.25; }

textarea { grid-column: 1 / -1; max-height: none; background: var(--card); }

/* The headline's panel is dark in both light and dark mode. */
:is(button, textarea):focus-visible { outline-color: var(--sign-lamp); }
