.beads {
  display: inline-flex;
  flex-wrap: wrap;
  gap: 2px 1px;
  vertical-align: middle;
}

.bead {
  width: 14px;
  border-radius: 4px;
  background: var(--step);
  color: #231a22;
  font: 700 10px / 16px var(--font-sans);
  text-align: center;
}

/* paint/pen.stet gives the feathers and the tracks the same three colors. */
.scrape { --step: #f2683c; }
.bow { --step: #2fc0b8; }
.hop { --step: #ffc93c; }

.faded { opacity: 0.2; }

.hollow {
  background: none;
  box-shadow: inset 0 0 0 1px color-mix(in srgb, var(--step) 70%, transparent);
  color: var(--muted-foreground);
  font-weight: 400;
}
