.name { font-size: 0.9rem; white-space: normal; }
.figure { display: block; font-weight: 600; }
.change { display: block; color: light-dark(#0b7050, #3fc79f); font-size: 0.75rem; line-height: 1.2; white-space: nowrap; }
.change.is-worse { color: var(--felt-text); font-weight: 700; }

.remedies :global(tr) { --row-background: var(--card); }
.remedies :global(th) { background: var(--card); }
.remedies :global(:is(td, th)) { padding-inline: 5px; }

/* A row is as tall with a change under its figure as without, so that a brush doesn't shake the table. */
.remedies :global(td) { height: 3.3rem; padding-block: 4px; }
