/* What both screens have round the grid. */
.screen { max-width: 90rem; margin: 0 auto; padding: 0 1.25rem 1.5rem; }

/* While the grid is in use, the page gets no shorter, and isn't scrolled to follow a panel. See src/drawing/screen.stet. */
.screen.held { min-height: calc(var(--held-height) * 1px); overflow-anchor: none; }

.masthead { display: flex; flex-wrap: wrap; align-items: center; justify-content: space-between; gap: 0.5rem; padding: 0.8rem 0; }
.masthead :is(h1, .home) { display: flex; align-items: center; gap: 0.6rem; margin: 0; color: inherit; font: 700 1.35rem var(--font-heading); text-decoration: none; }
.logo { flex: none; width: 1.75rem; }
.masthead .row { --gap: 0.25rem; }

.side { display: flex; flex-direction: column; gap: 0.75rem; min-width: 0; }

.panel {
  display: flex;
  flex-direction: column;
  gap: 0.6rem;
  padding: 0.9rem 1rem;
  border: 1px solid var(--border);
  border-radius: 14px;
  background: var(--panel);
}

.panel :is(h2, h3, p, ul) { margin: 0; }
.panel h2 { font-family: var(--font-heading); font-size: 1.15rem; }
.panel ul { padding: 0; list-style: none; }
.panel > header { display: flex; align-items: center; justify-content: space-between; gap: 0.5rem; }
.telling header { display: flex; align-items: center; justify-content: space-between; margin-bottom: 0.4rem; }
.verdict h2 { font-size: 1.6rem; }

.rack { display: grid; grid-template-columns: repeat(3, 1fr); gap: 0.4rem; }

.rack button {
  display: grid;
  justify-items: center;
  gap: 0.2rem;
  padding: 0.6rem 0 0.45rem;
  border: 1px solid var(--border);
  border-radius: 12px;
  background: var(--panel);
  font-weight: 550;
}

.rack svg { width: 1.35rem; height: 1.35rem; }
.rack button:hover { border-color: var(--primary); }
.rack button[aria-pressed=true] { border-color: var(--primary); background: var(--primary); color: var(--primary-foreground); }

dialog h2 { font-family: var(--font-heading); font-size: 1.4rem; outline: none; }

[data-level=gentle] { --level: light-dark(#27753c, #7fd195); }
[data-level=steady] { --level: light-dark(#1f63b5, #8bbcf7); }
[data-level=tricky] { --level: light-dark(#a85400, #f5b062); }
[data-level=fiendish] { --level: light-dark(#a3216d, #f493c8); }
.level { background: color-mix(in srgb, var(--level) 14%, transparent); color: var(--level); font-weight: 650; }
.dot { flex: none; width: 0.5rem; height: 0.5rem; border-radius: 50%; background: var(--level); }

@media (max-width: 46rem) {
  .screen { padding-inline: 0.6rem; }
  .masthead { justify-content: center; }
}
