/* The switches never come below the table, whose last row comes and goes as they're used. */
.switches-and-table { display: flex; flex-wrap: wrap; gap: 20px 32px; align-items: start; }
.switches { display: grid; flex: 1 1 280px; gap: 14px; padding-top: 6px; }
.switches-and-table > .stack { flex: 2 1 420px; min-width: 0; }

.switch label { font-weight: 600; }
.switch small { display: block; color: var(--muted-foreground); font-size: 0.84rem; }

.name { font-size: 0.9rem; white-space: normal; }
.figure { display: block; font-weight: 600; }
.change { display: block; color: light-dark(#0b7050, #3fc79f); font-size: 0.75rem; line-height: 1.2; white-space: nowrap; }
.change.is-worse { color: var(--felt-text); font-weight: 700; }

.remedies :global(tr) { --row-background: var(--card); }
.remedies :global(th) { background: var(--card); }
.remedies :global(:is(td, th)) { padding-inline: 5px; }

/* A row is as tall with a change under its figure as without, so that a brush doesn't shake the table. */
.remedies :global(td) { height: 3.4rem; padding-block: 8px 2px; vertical-align: top; }

.remedies[aria-busy="true"] :is(.finding, .stack) { opacity: 0.4; }
