@import "stet/look";

@palette { color: #b56ad9; gray: cool }

:root {
  --deep: #06121d;
  --panel: #0d2131;
  --edge: #21405a;
  --faint: #9db5c6;
  --octopus: #cf86e8;
  --octopus-dark: #9d55c2;
  --crab: #ff8a47;
  --egg: #fbeec6;
  --safe: #6fe6b8;
  --broken: #ff7d85;
  --radius: 10px;
  --font-heading: "Iowan Old Style", "Palatino Linotype", Palatino, Georgia, serif;
}

body { background: var(--deep); }
