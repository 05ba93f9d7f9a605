.bench { display: grid; grid-template-columns: 18.5rem minmax(0, 1fr) 20rem; gap: 1rem; align-items: start; }
.bench .middle { justify-self: center; width: min(100%, max(26rem, 100dvh - 11rem)); }

.picture .highlight { fill: #0b748026; stroke: var(--pen); stroke-width: 5; }
.sketch, .pointed { --ink: var(--pen); }
:is(.sketch, .pointed) .chain { opacity: 0.5; }

.loss-notice { display: flex; align-items: center; justify-content: space-between; gap: 1rem; margin-bottom: 1rem; }
.loss-notice p { margin: 0; }
.loss-notice button { flex: none; }

.new-menu [role=menuitem] { flex: none; height: auto; white-space: normal; overflow-wrap: anywhere; }
.new-menu hr { flex: none; margin-block: 0.6rem; }
.shelved { padding-block: 0.35rem; }
.shelved .picture { flex: none; order: -1; width: 5.5rem; height: 5.5rem; outline: 1px solid var(--pencil); }

/* At this size, a clue needs thicker lines and larger figures to be made out. */
.shelved .grid-line { stroke-width: 6; }
.shelved .region { stroke-width: 10; }
.shelved .cage { stroke-width: 6; stroke-dasharray: 12 16; }
.shelved .given { font-size: 90px; }
.shelved :is(.cage-tag, .cage-total) { transform: translate(19px, 15px) scale(2.5); transform-box: fill-box; transform-origin: center; }

.tray { min-height: 7.5rem; }
.tray .link { align-self: start; }
.choices { display: grid; grid-template-columns: repeat(auto-fit, minmax(2.35rem, 1fr)); gap: 0.3rem; }
.choice { display: grid; gap: 0; height: auto; min-width: 0; padding: 0.35rem 0; font-size: 1.1rem; font-weight: 650; }
.choice small { display: grid; place-items: center; height: 1.1rem; color: var(--muted-foreground); font-size: 0.75rem; font-weight: 500; }
.scrubber { display: flex; align-items: center; gap: 0.5rem; }
.scrubber input { flex: 1; min-width: 0; }

.clue-list { outline: none; }
.clue-list h3 { color: var(--muted-foreground); font: 600 0.78rem/1.8 var(--font-sans); }
.clue-list ul { display: flex; flex-wrap: wrap; gap: 0.3rem; }
.clue-list li { display: flex; align-items: center; padding-left: 0.55rem; border: 1px solid var(--border); border-radius: 8px; font-size: 0.85rem; }
.clue-list li:hover { border-color: var(--primary); }
.clue-list li button { display: grid; place-items: center; width: 1.6rem; height: 1.6rem; color: var(--muted-foreground); }
.clue-list li button:hover { color: var(--destructive); }
.clue-list li .pin { margin-left: -0.55rem; }
.clue-list li .pin:hover, .clue-list li .pin[aria-pressed=true] { color: var(--primary-text); }
.pin[aria-pressed=false] svg { rotate: 45deg; }
.pin[aria-pressed=true] svg { fill: currentColor; }

.clue-list .spare { border-style: dashed; border-color: light-dark(#b98a2e, #9c7a37); }
.clue-list em { margin-left: 0.3rem; color: light-dark(#8a5a00, #f0c36d); }

.examples { display: grid; grid-template-columns: repeat(3, 1fr); gap: 0.5rem; align-items: start; }
.examples button { display: grid; gap: 0.25rem; font-size: 0.72rem; text-align: center; }
.examples button:hover svg { outline: 2px solid var(--primary); }

.verdict progress { width: 100%; }

.finish { outline: none; gap: 0.5rem; }
.finish label { gap: 0.3rem; font-size: 0.85rem; font-weight: 400; }
.ticks { display: flex; flex-wrap: wrap; justify-content: space-between; gap: 0.3rem; margin: 0; padding: 0; border: 0; }
.ticks legend { margin: 0; padding: 0; color: var(--muted-foreground); font: 600 0.78rem/1.8 var(--font-sans); }
.aim { display: flex; gap: 0.4rem; }
.aim button { display: grid; flex: 1; gap: 0; height: auto; padding-block: 0.25rem; line-height: 1.25; }
.aim small { color: var(--muted-foreground); font-weight: 500; }
.aim select { width: auto; height: auto; }
.news { display: flex; align-items: center; justify-content: space-between; gap: 0.5rem; }
.news .spinner { vertical-align: -0.15em; }

/* It stays in the page while it has nothing to say, so that a screen reader hears what comes. */
.finish:has(.news p:empty) .news { margin-top: -0.5rem; }

.finish .picture { align-self: center; max-width: 22rem; outline: 1px solid var(--pencil); }
.touched { fill: #fff0b8; }
.added { --ink: var(--pen); }
.added .grid-line { display: none; }
.added .chain { opacity: 0.45; }
.finish .cage { stroke-width: 3.5; stroke-dasharray: 7 8; }
.finish :is(.cage-tag, .cage-total) { transform: translate(6px, 5px) scale(1.4); transform-box: fill-box; transform-origin: center; }
.replies { display: flex; gap: 0.4rem; }
.replies button { flex: 1; }

.advice { outline: none; gap: 0.4rem; }

/* There's room for three suggestions, so the page doesn't jump while new ones are found. */
.advice.stalled { min-height: 16rem; }

.suggestion { display: flex; align-items: center; gap: 0.65rem; padding: 0.3rem 0.65rem; border: 1px solid var(--border); border-radius: 10px; text-align: start; }
.suggestion:hover { border-color: var(--primary); background: color-mix(in srgb, var(--primary) 7%, transparent); }
.suggestion > svg { flex: none; width: 1.2rem; height: 1.2rem; color: var(--primary-text); }
.suggestion > span:not(.badge) { display: grid; flex: 1; line-height: 1.35; }
.suggestion strong { font-weight: 600; }
.suggestion small { color: var(--muted-foreground); }

.waves { margin: 0 4%; }
.bars { display: flex; align-items: end; gap: 2px; height: 3.9rem; border-bottom: 1px solid var(--border); }
.bar { display: flex; flex: 1; flex-direction: column; align-items: center; justify-content: end; gap: 3px; min-width: 0; height: 100%; }

.bar .heat {
  width: 100%;
  height: calc(0.6rem + var(--share) * 0.025rem);
  border-radius: 4px 4px 0 0;
  color: #26222e;
  font-size: 0.7rem;
  line-height: 1.3;
  text-align: center;
}

.scale {
  flex: 1;
  margin: 0;
  padding: 0.5rem;
  border-radius: 6px 6px 0 0;
  background: linear-gradient(to right in oklch decreasing hue, oklch(0.96 0.1 102), oklch(0.72 0.13 297));
  color: #26222e;
  text-align: center;
}

.waves figcaption { display: flex; justify-content: space-between; margin-top: 0.3rem; color: var(--muted-foreground); font-size: 0.8rem; }

.waves figcaption .dot { display: inline-block; margin-right: 0.2rem; }

.hatch {
  display: inline-block;
  width: 0.9rem;
  height: 0.9rem;
  margin-right: 0.35rem;
  border: 1px solid #b9bdc6;
  background: repeating-linear-gradient(135deg, #f1f2f4 0 3px, #c9cdd6 3px 5px);
  vertical-align: -0.15rem;
}

.techniques select { width: auto; }
.techniques li button { display: flex; align-items: center; justify-content: start; gap: 0.55rem; width: 100%; padding: 0.05rem 0; color: var(--muted-foreground); opacity: 1; cursor: help; }
.techniques button:not(.used) .dot { background: none; box-shadow: inset 0 0 0 1px var(--level); }
.techniques li .used { color: var(--foreground); font-weight: 600; cursor: pointer; }
.techniques li .used:hover { color: var(--primary-text); }
.uses { margin-left: auto; font-variant-numeric: tabular-nums; }

.preview { display: grid; grid-template-columns: 1fr 1fr; align-items: center; gap: 1.25rem; }

@media (max-width: 68rem) {
  .bench { grid-template-columns: minmax(0, 1fr) 19rem; }
  .bench .middle { grid-row: 1 / span 8; position: sticky; top: 0; }

  /* The end of the column beside it may have pushed the grid up. Held, it stays there as that end moves. See src/drawing/screen.stet. */
  .held .middle { top: min(0px, var(--held-grid-top) * 1px); margin-bottom: calc(var(--held-height) * -1px); }
  .bench .side { display: contents; }
  .clue-list:has(li), .techniques { order: 1; }
}

@media (max-width: 46rem) {
  .bench { grid-template-columns: minmax(0, 1fr); gap: 0.6rem; }
  .bench .middle { display: contents; }
  .bench .rack { order: -3; grid-template-columns: repeat(6, 1fr); gap: 0.25rem; font-size: 0.8rem; }
  .bench .surface { order: -2; margin-block: -0.3rem -0.9rem; }
  .tray, .bench .verdict { order: -1; min-height: 0; }
}
