@import "stet/look";

@palette { color: #1f3a5f; gray: warm }

:root {
  --font-heading: Charter, "Iowan Old Style", Georgia, "Liberation Serif", serif;
  --paper: light-dark(#f5f1e8, #14161a);
  --sign: light-dark(#16233a, #1b2a44);
  --sign-lamp: #ffcf5c;

  /* In every chart, orange is what riders feel, and slate is the view from the timetable. */
  --felt: light-dark(#d9481c, #ff8a63);
  --felt-text: light-dark(#bf3a12, #ff8a63);
  --planned: light-dark(#6b7a90, #8f9db3);
  --brush: light-dark(#ffe49a, #5a4a1a);
}

body { background: var(--paper); }

.route-4 { --route: light-dark(#1b6ac9, #62a8f5); }
.route-9 { --route: light-dark(#0b7f62, #3fc79f); }
.route-22 { --route: light-dark(#8a44b8, #c28cf0); }

.route-badge {
  display: inline-grid;
  flex: none;
  place-items: center;
  width: 24px;
  height: 24px;
  border-radius: 6px;
  background: var(--route);
  color: var(--card);
  font-size: 0.8rem;
  font-weight: 700;
}

.dashboard {
  display: grid;
  grid-template: "sidebar masthead" auto "sidebar main" 1fr / 340px minmax(0, 1fr);
  max-width: 1560px;
  min-height: 100dvh;
  margin-inline: auto;
}

.masthead {
  grid-area: masthead;
  display: flex;
  flex-wrap: wrap;
  gap: 4px 16px;
  align-items: center;
  padding: 16px 28px;
}

.masthead h1 { display: flex; gap: 10px; align-items: center; margin: 0; font-size: 1.35rem; }
.masthead p { flex: 1 1 16rem; margin: 0; color: var(--muted-foreground); font-size: 0.88rem; }

.sidebar {
  grid-area: sidebar;
  position: sticky;
  top: 0;
  height: 100dvh;
  overflow-y: auto;
  border-inline: 1px solid var(--border);
  background: var(--card);
}

main {
  grid-area: main;
  display: grid;
  grid-template-columns: minmax(0, 1fr);
  gap: 20px;
  align-content: start;
  padding: 0 28px 40px;
}

.panel {
  display: grid;
  grid-template-columns: minmax(0, 1fr);
  gap: 14px;
  align-content: start;
  padding: 22px 24px;
  border: 1px solid var(--border);
  border-radius: 14px;
  background: var(--card);
}

.panel h2 { margin: 0; font-family: var(--font-heading); font-size: 1.4rem; line-height: 1.2; }
.panel p { margin: 0; }

.side-by-side { display: grid; grid-template-columns: repeat(auto-fit, minmax(min(390px, 100%), 1fr)); gap: inherit; }

.finding { max-width: 52rem; font-size: 1.02rem; }
strong.felt { color: var(--felt-text); }
.caption { color: var(--muted-foreground); font-size: 0.82rem; }

.legend { display: flex; flex-wrap: wrap; gap: 4px 18px; margin: 0; padding: 0; color: var(--muted-foreground); font-size: 0.82rem; }
.legend li { display: flex; gap: 6px; align-items: center; margin: 0; }
.key { flex: none; width: 12px; height: 12px; border-radius: 3px; }
.key.planned { background: var(--planned); }
.key.felt { background: var(--felt); }

.no-service { justify-items: center; padding-block: 72px; text-align: center; }

/* The notice covers neither the end of the page nor a control that Tab scrolls to. */
@media (min-width: 901px) { .what-if-notice ~ main > :last-child { margin-bottom: 56px; } }
:root:has(.what-if-notice) { scroll-padding-bottom: 96px; }

/* A remedy changes the height of the panels above, so the scroll holds on to its switch. */
main:has(.switches:focus-within) > :not(.remedies) { overflow-anchor: none; }

/* On a narrow screen the answer comes first, and then the controls and the charts. */
@media (max-width: 900px) {
  .dashboard { display: flex; flex-direction: column; gap: 12px; padding: 12px 10px 24px; }
  .masthead { order: -2; padding: 0 4px; }
  main { display: contents; }
  main > :first-child { order: -1; }
  .no-service { min-height: 21rem; align-content: center; }
  .sidebar { position: static; height: auto; border: 1px solid var(--border); border-radius: 14px; }
  .side-by-side { gap: 12px; }
  .panel { padding: 18px 14px; }
}
