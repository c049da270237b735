.plot { padding: 10px 10px 24px var(--gutter, 46px); }
.area { position: relative; height: var(--plot-height, 200px); touch-action: pan-y; }

svg { position: absolute; inset: 0; z-index: 1; width: 100%; height: 100%; }
svg :global(*) { vector-effect: non-scaling-stroke; }

.rule { position: absolute; inset-inline: 0; border-top: 1px solid var(--border); }

.x-label, .y-label {
  position: absolute;
  color: var(--muted-foreground);
  font-size: 0.76rem;
  line-height: 1;
  white-space: nowrap;
}

.x-label { top: calc(100% + 10px); translate: -50%; }
.y-label { right: calc(100% + 8px); translate: 0 -50%; }

@media (max-width: 560px) {
  .x-label, .y-label { font-size: 0.66rem; }
}
