.hour-brush { display: grid; grid-template-columns: minmax(0, 1fr); }

/* The margin is one of the slider's thumbs, so that their inner edges point at the hours. */
.hour-bars { display: flex; margin-inline: 16px; cursor: col-resize; user-select: none; touch-action: pan-y; }

.hour { display: flex; flex: 1; flex-direction: column; justify-content: end; align-items: center; min-width: 0; height: 80px; }
.hour.is-chosen { background: var(--brush); }

.bar { width: 76%; border-radius: 2px 2px 0 0; background: var(--felt); opacity: 0.35; transition: height 0.2s; }
.is-chosen .bar { opacity: 1; }

.wait, .name { height: 16px; font-size: 0.68rem; line-height: 16px; white-space: nowrap; }
.name { z-index: 1; align-self: start; color: var(--muted-foreground); }
.wait { z-index: 1; font-weight: 700; opacity: 0; }
.hour:hover .wait, .hour-bars:not(:hover) .is-longest { opacity: 1; }

p { display: flex; justify-content: space-between; align-items: center; margin: 0; font-size: 0.88rem; }
output { font-weight: 700; }
