.teeth { --plot-height: 170px; }

.whole { fill: var(--felt); opacity: 0.22; }
.counted { fill: var(--felt); opacity: 0.82; }

.bus, .canceled { position: absolute; top: 100%; z-index: 2; translate: -50% -50%; font-weight: 700; pointer-events: none; }

.bus {
  width: 17px;
  height: 17px;
  border: 1px solid var(--card);
  border-radius: 5px;
  background: var(--route);
  color: var(--card);
  font-size: 0.66rem;
  line-height: 15px;
  text-align: center;
  translate: -50% calc(-50% - 100% * var(--ahead));
}

.canceled { margin-top: -17px; font-size: 0.9rem; text-shadow: 0 0 3px var(--card), 0 0 3px var(--card); }

.is-crowded .bus { width: 5px; height: 10px; border: 0; border-radius: 2px; font-size: 0; }

@media (max-width: 560px) {
  .bus { width: 5px; height: 10px; border: 0; border-radius: 2px; font-size: 0; }
}
