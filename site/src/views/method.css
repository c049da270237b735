dl { display: grid; grid-template-columns: repeat(auto-fit, minmax(min(270px, 100%), 1fr)); gap: 16px 32px; margin: 0; }
dt { color: var(--foreground); font-weight: 700; }
dd { margin: 2px 0 0; color: var(--muted-foreground); }
