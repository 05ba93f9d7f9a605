/* The grid is ink on paper, in dark mode too, so that its colors always mean the same. */
.picture {
  --paper: #fffefb;
  --ink: #26222e;
  --pencil: #5d5866;
  --pen: #0b7480;
  --alarm: #c4262e;
  display: block;
  width: 100%;
  user-select: none;
  -webkit-user-select: none;
}

.picture text { fill: var(--ink); text-anchor: middle; dominant-baseline: central; }
.picture polygon, .picture polyline { fill: none; stroke-linejoin: round; stroke-linecap: round; }

.paper { fill: var(--paper); }
.grid-line { stroke: #26222e38; stroke-width: 1.5; }
.picture .axes text { fill: var(--muted-foreground); font-size: 15px; font-weight: 600; }

.region { stroke: var(--ink); stroke-width: 4; }
.cage { stroke: var(--ink); stroke-width: 1.8; stroke-dasharray: 5 6; }
.cage-tag { fill: var(--ink); }
.picture .cage-total { fill: var(--paper); font-size: 17px; font-weight: 700; }
.chain { opacity: 0.22; }
.chain polyline { stroke: var(--ink); stroke-width: 24; }
.chain circle { fill: var(--ink); }
.given { font-size: 56px; font-weight: 700; }
.picture .marks text { fill: var(--pencil); font-size: 18px; }

.surface { outline: none; }
.surface.drawn-on { touch-action: none; }
.target { fill: transparent; cursor: pointer; }

/* These dashes leave just the four corners. */
.cursor { stroke: var(--pen); stroke-width: 7; stroke-dasharray: 14 62 14 0; visibility: hidden; }
.surface:focus-visible .cursor { visibility: visible; }

@media (hover: hover) {
  .target:hover { fill: #0b748018; }
}

/* The scale runs from butter through rose to violet, and darkens so that it reads without color. */
.heat {
  --heat: oklch(calc(0.96 - var(--lateness) * 0.0024) calc(0.1 + var(--lateness) * 0.0003) calc(102 - var(--lateness) * 1.65));
  fill: var(--heat);
  background: var(--heat);
}

.undecided { fill: url(#hatching); }
.picture .found { fill: #26222eb8; font: italic 40px var(--font-heading); }
.clash { fill: #ff7d73; }

.faded { fill: var(--paper); opacity: 0.6; }
.ring { fill: var(--pen); }
.picture .placed { fill: var(--paper); font-size: 44px; font-weight: 700; }
.struck circle { fill: var(--alarm); }
.picture .struck text { fill: var(--paper); font-size: 17px; font-weight: 700; }

@media (prefers-reduced-motion: no-preference) {
  .surface .heat { transition: fill 0.3s; animation: fall 0.3s calc(var(--lateness) * 5ms) backwards; }
}

@keyframes fall {
  from { opacity: 0; }
}
