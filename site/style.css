@import "stet/look";
@palette { color: #ffc94d; gray: cool }

html, body { margin: 0; height: 100%; overflow: hidden; background: black; }
canvas { position: fixed; inset: 0; width: 100%; height: 100%; touch-action: none; cursor: pointer; }
.no-gpu { position: fixed; inset: 40% 1rem auto; width: fit-content; margin: auto; }
