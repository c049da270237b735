.gap-chart { grid-template-rows: auto auto auto 1fr auto; }

.bins { display: flex; min-height: 210px; margin-bottom: 14px; border-bottom: 1px solid var(--input); }

.bin { position: relative; flex: 1; }
.bin.is-long { background: color-mix(in srgb, var(--felt) 7%, transparent); }
.bin:hover { background: var(--accent); }

.bar { position: absolute; bottom: 0; width: 38%; border-radius: 3px 3px 0 0; transition: height 0.25s; }
.gaps { left: 10%; background: var(--planned); }
.riders { right: 10%; background: var(--felt); }

.edge { position: absolute; top: calc(100% + 4px); translate: -50%; color: var(--muted-foreground); font-size: 0.76rem; }

.bar b { position: absolute; bottom: 100%; left: 50%; translate: -50%; color: var(--muted-foreground); z-index: 1; font-size: 0.62rem; font-weight: 400; }
.riders b { color: var(--felt-text); }
