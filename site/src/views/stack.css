.bare {
  padding: 36px 16px;
  border: 2px dashed light-dark(#cdbd9f, #4a4036);
  border-radius: 14px;
  color: var(--muted-foreground);
  text-align: center;
}

.quarry { display: grid; grid-template-columns: repeat(2, minmax(0, 1fr)); gap: 16px; }

.pile, .face {
  padding: 16px;
  border-radius: 14px;
  background: var(--paper);
  box-shadow: 0 1px 3px #3b2a1430;
}

/* The pile takes its height from the open slab, and scrolls. */
.pile { overflow-y: auto; contain: size; }

.edge {
  display: grid;
  grid-template-columns: 34px minmax(0, 1fr) 126px;
  gap: 6px;
  align-items: center;
  width: 100%;
  height: 36px;
  min-height: 0;
  padding: 0 4px;
  border-radius: 8px;
  cursor: pointer;
}

.edge b { text-align: right; font-variant-numeric: tabular-nums; }
.edge small { display: flex; gap: 4px; align-items: center; }
.edge canvas { width: 100%; height: 36px; transition: translate 0.15s; }
.edge:hover canvas { translate: 5px; }
.edge[aria-pressed="true"] { background: light-dark(#f3e0bd, #463a2c); }

.face { display: grid; gap: 12px; }
.face header { display: flex; gap: 8px; align-items: center; justify-content: space-between; }
.face h3 { font: 700 20px var(--font-heading); }
.face canvas { width: 100%; aspect-ratio: 3 / 2; }

dl { display: grid; grid-template-columns: 104px minmax(0, 1fr); gap: 8px; margin: 0; }
dt, dd { display: grid; align-content: start; gap: 2px; margin: 0; }
dt { color: inherit; font: 700 15px / 16px var(--font-heading); }
dt small { font-family: var(--font-sans); font-weight: 400; }

@media (width < 940px) {
  .quarry { grid-template-columns: minmax(0, 1fr); }
  .pile { max-height: 340px; padding: 8px 4px; contain: none; }
  .edge { grid-template-columns: 26px minmax(0, 1fr) 106px; }
}
