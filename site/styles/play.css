.play {
  display: grid;
  grid-template-columns: minmax(0, max(26rem, 100dvh - 6rem)) 21rem;
  grid-template-rows: auto 1fr;
  justify-content: center;
  gap: 1rem 1.5rem;
}

.play .surface { grid-row: 1 / span 2; }
.heading { display: grid; gap: 0.4rem; padding-top: 1.2rem; }
.heading h1 { margin: 0; font-size: 2rem; line-height: 1.15; overflow-wrap: anywhere; }
.heading p { margin: 0; }

/* Turning by the golden angle keeps any number of regions' hues apart. */
.tint { fill: oklch(0.965 0.022 calc(60 + var(--turn) * 137.5)); }
.selected { fill: #ffe27a; }
.play .cursor { display: none; }
.conflict { fill: #f0443c55; }
.picture .written { fill: #0a5c78; font-size: 52px; }

.keypad { display: grid; grid-template-columns: repeat(3, 1fr); gap: 0.4rem; }

.keypad button {
  display: grid;
  place-items: center;
  height: 3.5rem;
  border: 1px solid var(--border);
  border-radius: 12px;
  background: var(--panel);
  color: var(--primary-text);
  font-size: 1.7rem;
}

.keypad button:hover { border-color: var(--primary); }
.keypad.noting button { color: var(--muted-foreground); font-size: 1rem; }
.play .rack { grid-template-columns: repeat(4, 1fr); }

.rules li { display: flex; gap: 0.6rem; padding: 0.2rem 0; }
.rules svg { flex: none; margin-top: 0.2rem; color: var(--primary-text); }

@media (max-width: 46rem) {
  .play { grid-template-columns: minmax(0, 1fr); grid-template-rows: none; gap: 0; }
  .play .surface { grid-row: auto; }
  .heading { padding: 0 0 0.4rem; text-align: center; }
  .heading h1 { font-size: 1.6rem; }
  .keypad { grid-template-columns: repeat(6, 1fr); }
}
