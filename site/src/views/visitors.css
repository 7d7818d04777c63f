.visitors {
  display: flex;
  flex-wrap: wrap;
  gap: 8px;
  align-items: start;
  padding: 10px 16px;
}

hgroup { display: grid; flex: 1 1 300px; gap: 3px; }
h2 { display: flex; gap: 6px; align-items: center; font: 700 17px var(--font-heading); }
.genes { display: flex; flex-wrap: wrap; gap: 0 4px; }
.offer { display: grid; flex: 1 1 140px; gap: 3px; max-width: 200px; text-align: center; }

/* Under one column it follows the ground, and under two it runs below both. */
@media (width >= 940px) {
  .visitors { grid-area: 2 / 1 / auto / -1; }
}
