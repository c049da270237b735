.table-and-pair { display: flex; flex-wrap: wrap; gap: 20px 32px; align-items: start; }
.table-and-pair > div { flex: 1 1 470px; min-width: 0; }

.stretch { padding: 0; font-size: 0.86rem; text-align: start; white-space: normal; }
.stretch:disabled { opacity: 1; color: var(--muted-foreground); }
.stretch:enabled { text-decoration: underline dotted var(--input); text-underline-offset: 3px; }
.stretch[aria-pressed="true"] { font-weight: 700; text-decoration: none; }

.count { display: inline-grid; grid-template-columns: 2.2em 24px; gap: 4px; align-items: center; }
.track i { display: block; height: 10px; border-radius: 0 3px 3px 0; background: var(--planned); }
.is-felt i { background: var(--felt); }

.origins :global(tr) { --row-background: var(--card); }
.origins :global(th) { background: var(--card); }
.origins :global(tr:has([aria-pressed="true"])) { --row-background: color-mix(in srgb, var(--felt) 12%, var(--card)); }
.origins :global(:is(td, th)) { padding-inline: 5px; }
.origins :global(:is(td, th):first-child) { text-align: start; }

@media (max-width: 560px) {
  .count { display: block; }
  .track { display: none; }

  /* Five columns fit a phone only if each header's arrow is above its label, which may wrap. */
  .origins :global(th) { vertical-align: bottom; }
  .origins :global(th button) {
    flex-direction: column-reverse;
    gap: 0;
    align-items: end;
    height: auto;
    padding-block: 0 4px;
    text-align: end;
    white-space: normal;
  }
}
