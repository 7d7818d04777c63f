@import "stet/look";

@palette { color: #b8482a; gray: warm }

:root {
  --font-heading: "Iowan Old Style", "Palatino Linotype", Palatino, Georgia, serif;
  --paper: light-dark(#fffaf0, #27221d);
  --wanderer: light-dark(#1d5fd0, #8fb8ff);
}

body { background: light-dark(#f3ead8, #191613); }

main {
  /* The page is no wider than lets the ground and its buttons fit in the window. */
  max-width: max(1180px, calc((100dvh - 165px) * 1200 / 780 + 486px));
  margin: 0 auto;
  padding: 0 20px 48px;
}

h1, h2, h3, p { margin: 0; }
small { color: var(--muted-foreground); font-size: 12px; line-height: 1.35; }
.wanderer { color: var(--wanderer); font-weight: 600; }
.wanderer svg { display: inline; width: 15px; height: 15px; vertical-align: -3px; }
.welcome { font-size: 13px; }

.masthead {
  display: flex;
  flex-wrap: wrap;
  gap: 4px;
  align-items: center;
  padding: 12px 0;
}

.masthead hgroup { flex: 1 1 320px; }
hgroup { gap: 0; }
hgroup p { color: var(--muted-foreground); }

.legend { display: flex; gap: 12px; margin-right: 12px; color: var(--muted-foreground); }
.tools { display: flex; flex-wrap: wrap; }
.alert { margin-bottom: 12px; }

.help { width: min(620px, 100vw - 24px); max-width: none; }
.help h2 { outline: none; font: 700 24px var(--font-heading); }
.help h3 { margin: 14px 0 0; font: 700 17px var(--font-heading); }
.help p, .help ul { margin: 4px 0 0; }
.help li { margin: 0; }

.chapter { display: grid; gap: 12px; margin-top: 20px; }
.chapter h2 { font: 700 24px var(--font-heading); }

/* The ground and its buttons. */

.arena {
  display: grid;
  grid-template-columns: minmax(0, 1fr) 430px;
  gap: 16px;
}

.field, .visitors, .notebook {
  overflow: hidden;
  border-radius: 14px;
  background: var(--paper);
  box-shadow: 0 1px 3px #3b2a1430;
}

.plaque {
  position: absolute;
  top: 12px;
  padding: 4px 14px;
  border-radius: 10px;
  background: #231a22cc;
  color: #fffaf0;
  pointer-events: none;
}

.hint { right: 12px; max-width: 60%; background: #fffaf0d8; color: #231a22; font-size: 13px; }

.controls {
  display: flex;
  flex-wrap: wrap;
  gap: 8px;
  align-items: center;
  min-height: 68px;
  padding: 10px 16px;
}

.controls p { display: grid; flex: 1 1 200px; }
.controls .primary { min-width: 160px; }
.controls small { font-size: 13px; }

.berries::before {
  content: "";
  display: inline-block;
  width: 11px;
  height: 11px;
  margin-right: 4px;
  border-radius: 50%;
  background: radial-gradient(circle at 32% 30%, #ffd0dc 0 12%, #d12a5c 30%);
}

.unfed::before { filter: grayscale(1); opacity: 0.35; }

/* The lists of animals. The notebook takes its height from the ground, and scrolls. */

.notebook { display: flex; flex-direction: column; contain: size; }
.notebook [role="tablist"] { flex: none; margin: 0; padding: 4px 14px 0; }
.notebook [role="tabpanel"] { position: relative; margin: 0; padding: 0; overflow-y: auto; }

.notebook .welcome { margin: 6px 14px; }
.advice { padding: 8px 14px; color: var(--muted-foreground); font-size: 12px; }

.animals { display: grid; gap: 0; margin: 0; padding: 0; list-style: none; }

.animals > li {
  display: flex;
  gap: 2px;
  margin: 0;
  padding: 0 12px 0 14px;
  border: 0;
  border-top: 1px solid var(--border);
  border-radius: 0;
  background: var(--paper);
}

.animals > li:has(> button) { padding-left: 2px; }

.animal { display: grid; flex: 1; gap: 3px; min-width: 0; padding: 6px 0; }
.headline { display: flex; gap: 6px; align-items: center; min-height: 26px; }
.headline h3 { font: 700 16px var(--font-heading); }
.headline > small { flex: 1; }
.tired { color: var(--primary-text); font-weight: 600; }

.animal select {
  width: 72px;
  height: 26px;
  min-height: 0;
  padding: 0 0 0 8px;
  font-size: 12px;
}

.feeder { display: flex; flex: none; gap: 5px; align-items: center; font-variant-numeric: tabular-nums; }
.feeder button { width: 26px; height: 26px; min-height: 0; padding: 0; }

.match { font-size: 13px; font-weight: 600; }

.points { display: grid; grid-template-columns: repeat(3, 1fr); gap: 6px; margin: 0; padding: 0; }

.points li {
  display: flex;
  justify-content: space-between;
  margin: 0;
  padding: 2px 9px;
  border-radius: 6px;
  background: var(--muted);
  font-size: 13px;
}

.points .chosen { background: #c72b5c; color: white; }

@media (width < 1180px) {
  .controls p { flex-basis: 100%; }
  .controls button { flex: 1 1 auto; }
}

@media (width < 940px) {
  main { padding-inline: 8px; }
  .arena { grid-template-columns: minmax(0, 1fr); }
  .notebook { contain: none; }
}

@container (width < 580px) {
  .hint { top: 5px; right: 5px; max-width: 55%; padding: 2px 8px; font-size: 11px; }
}

@media (width < 600px) {
  .hint { display: none; }
}
