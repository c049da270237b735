.day-panel { --gutter: 96px; scroll-margin-top: 12px; }

header { display: flex; flex-wrap: wrap; gap: 8px 20px; justify-content: space-between; align-items: center; }

.day-strip { display: flex; flex: 0 1 460px; }

.day-strip button {
  display: flex;
  flex: 1;
  flex-direction: column;
  gap: 0;
  justify-content: end;
  align-items: center;
  min-width: 0;
  height: 44px;
  padding: 0;
  border-radius: 4px;
  color: var(--muted-foreground);
  font-size: 0.7rem;
}

.day-strip button:nth-child(5n):not(:last-child) { margin-right: 8px; }
.day-strip button:hover { background: var(--accent); }
.day-strip button[aria-pressed="true"] { background: var(--brush); color: var(--foreground); font-weight: 700; }

.bar { width: 56%; border-radius: 2px 2px 0 0; background: var(--felt); opacity: 0.4; }
[aria-pressed="true"] .bar { opacity: 1; }

.story { font-variant-numeric: tabular-nums; }
.faint { opacity: 0.25; }
.dotted { height: 0; border-top: 2px dotted var(--foreground); border-radius: 0; }
.cross { color: var(--foreground); }

.player { display: flex; flex-wrap: wrap; gap: 8px 18px; align-items: center; }
.player button { min-width: 8rem; }

.scrubber { display: flex; flex: 1 1 14rem; gap: 12px; align-items: center; font-size: 0.82rem; white-space: nowrap; }
.scrubber input { flex: 1; min-width: 0; }

@media (max-width: 560px) {
  .day-panel { --gutter: 76px; }

  /* The sentence changes length under the finger, and mustn't move the chart. */
  .story { min-height: 3lh; }
}
