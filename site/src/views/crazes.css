.almanac { left: 12px; font-size: 13px; line-height: 1.45; }
.year { font: 700 20px / 1.4 var(--font-heading); }
mark { padding: 0 5px; border-radius: 5px; background: #ffc93c; color: #231a22; font-weight: 700; }

.crazes {
  display: grid;
  grid-template-columns: repeat(7, 1fr);
  gap: 10px;
  margin: 0;
  padding: 0;
}

li {
  display: grid;
  gap: 5px;
  align-content: space-between;
  margin: 0;
  padding: 10px 12px;
  border: 2px dashed light-dark(#cdbd9f, #4a4036);
  border-radius: 12px;
}

h3 { font: 700 15px / 1.2 var(--font-heading); }
.seen { border: 2px solid #d9a326; background: var(--paper); }
button { border: 1px solid light-dark(#cdbd9f, #4a4036); background: var(--paper); }
button:hover { border-color: var(--wanderer); }
.called { background: var(--wanderer); color: var(--paper); }

@media (width < 1180px) {
  .crazes { grid-template-columns: repeat(auto-fill, minmax(150px, 1fr)); }
}

/* The plaque shrinks with the ground, so that it stays in the sky and hides no dinosaur. */
@container (width < 780px) {
  .almanac {
    top: 0.5em;
    left: 0.5em;
    padding: 0.2em 0.8em;
    font-size: clamp(10px, 1.9cqw, 13px);
    line-height: 1.3;
  }

  .year { font-size: 1.4em; line-height: 1.15; }
}

@container (width < 438px) {
  .almanac { display: grid; grid-auto-flow: column; grid-template-rows: auto auto; gap: 0 8px; }
  .year, .excess:last-child { grid-row: span 2; align-self: center; }
}
