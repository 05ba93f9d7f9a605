@import "stet/look";
@import "./styles/frame.css";
@import "./styles/picture.css";
@import "./styles/bench.css";
@import "./styles/play.css";

@palette { color: #0f6b72; gray: warm }

:root {
  --radius: 10px;
  --font-heading: "Iowan Old Style", "Palatino Linotype", Palatino, Charter, Georgia, serif;
  --desk: light-dark(#f5f0e6, #1b1917);
  --panel: light-dark(#fffdf8, #262320);
}

html, body { background: var(--desk); }
