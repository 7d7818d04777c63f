.almanac { left: 12px; font-size: 13px; line-height: 1.45; }
.year { font: 700 20px / 1.4 var(--font-heading); }
mark { padding: 0 5px; border-radius: 5px; background: #ffc93c; color: #231a22; font-weight: 700; }

.crazes {
  display: grid;
  grid-template-columns: repeat(7, 1fr);
  gap: 10px;
  margin: 0;
  padding: 0;
}

li {
  display: grid;
  gap: 5px;
  align-content: space-between;
  margin: 0;
  padding: 10px 12px;
  border: 2px dashed light-dark(#cdbd9f, #4a4036);
  border-radius: 12px;
}

h3 { font: 700 15px / 1.2 var(--font-heading); }
.seen { border: 2px solid #d9a326; background: var(--paper); }
.called { background: var(--wanderer); color: var(--paper); }

@media (width < 1180px) {
  .crazes { grid-template-columns: repeat(auto-fill, minmax(150px, 1fr)); }
}

@media (width < 600px) {
  .almanac { top: 5px; left: 5px; padding: 2px 8px; font-size: 10px; line-height: 1.3; }
  .year { font-size: 14px; }
}
