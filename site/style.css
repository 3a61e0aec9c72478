:root {
  font: 15px/1.45 system-ui, sans-serif;
  color: #1d2529;
  background: #f4f6f5;
  --muted: #566266;
  --line: #ccd4d3;
  --accent: #0b6b57;
  --bad: #b0123a;
}

* { box-sizing: border-box; }
body { margin: 0; }
main { max-width: 84rem; margin: 0 auto; padding: 1rem 1.5rem 3rem; }
h1 { margin: 0; font-size: 1.5rem; overflow-wrap: anywhere; }
h2 { margin: 0; font-size: 1.1rem; }
p { margin: 0.5rem 0; }
a { color: var(--accent); }
:focus-visible { outline: 2px solid #1769e0; outline-offset: 2px; }

label { display: grid; gap: 0.15rem; }
input, select, button {
  min-width: 0;
  padding: 0.35rem 0.7rem;
  font: inherit;
  color: inherit;
  background: white;
  border: 1px solid #8d9998;
  border-radius: 6px;
}
button { cursor: pointer; }
button:disabled, button[aria-disabled=true] { cursor: default; opacity: 0.5; }
button.primary { color: white; background: var(--accent); border-color: var(--accent); font-weight: 600; }
button.quiet { padding: 0 0.3rem; color: var(--accent); background: none; border: none; text-decoration: underline; }

.card { display: grid; grid-template-columns: minmax(0, 1fr); gap: 0.6rem; padding: 1rem; background: white; border: 1px solid var(--line); border-radius: 10px; }
.card p { margin: 0; }
/* This floats, so that no button moves when it appears. */
.frame > .save-notices { position: fixed; top: 0; left: 50%; z-index: 1; translate: -50%; }
.save-notices p { margin: 0; }
.refusal, .form-error, .save-notices { padding: 0.5rem 0.75rem; color: var(--bad); background: #fdeef1; border-left: 4px solid; }

header { display: flex; flex-wrap: wrap; align-items: center; gap: 1.5rem; padding: 0.5rem 1.5rem; background: white; border-bottom: 1px solid var(--line); }
header nav { display: flex; gap: 1rem; margin-right: auto; }

.getting-in { display: grid; gap: 0.6rem; max-width: 27rem; padding-top: 10vh; }

table { width: 100%; max-width: 52rem; margin-top: 1rem; background: white; border-collapse: collapse; }
th, td { padding: 0.4rem 0.8rem; text-align: left; border-bottom: 1px solid var(--line); overflow-wrap: anywhere; }
summary { width: fit-content; color: var(--accent); cursor: pointer; }
.primer { display: grid; grid-template-columns: repeat(auto-fit, minmax(16rem, 1fr)); gap: 0 2rem; margin: 0.5rem 0; }
.heading { display: flex; flex-wrap: wrap; align-items: baseline; gap: 0 1rem; }
.heading p { margin: 0; color: var(--muted); }

.tools { display: flex; flex-wrap: wrap; align-items: center; gap: 0.4rem; }

/* A drawing has to fill its element exactly, so it has a width and no height, border or padding. */
.pair { display: grid; grid-template-columns: repeat(2, minmax(0, max(20rem, 100vh - 20rem))); grid-template-rows: auto auto auto; gap: 0.3rem 1rem; }
figure { display: grid; grid-row: span 3; grid-template-rows: subgrid; grid-template-columns: minmax(0, 1fr); margin: 0; }
figcaption { color: var(--muted); font-size: 0.9rem; }
figcaption h3 { margin: 0; color: #1d2529; font-size: 1rem; }
figure svg { display: block; width: 100%; aspect-ratio: 1; background: #3a4448; touch-action: none; user-select: none; }
figure svg * { vector-effect: non-scaling-stroke; }
.area { fill: #06090b; stroke: #c9d6d9; stroke-width: 2; }
.spot { fill: #6dffa8; stroke: #6dffa8; stroke-opacity: 0.7; stroke-width: 0.75; }
.chosen { pointer-events: none; fill: none; stroke: white; stroke-width: 2; }

/* On a short screen, this stays in sight while the pictures do. */
.chooser { position: sticky; bottom: 0; display: grid; gap: 0.3rem; padding: 0.3rem 0; background: white; }
.spot, .target { cursor: pointer; }
.target { fill: transparent; }
.tools .apart { margin-left: 1rem; }
.hint { color: var(--muted); font-size: 0.9rem; }

.bench { display: grid; grid-template-columns: minmax(0, 1fr) 21rem; align-items: start; gap: 1rem; margin-top: 0.75rem; }
.bench aside { display: grid; gap: 1rem; }
@media (max-width: 60rem) { .bench { grid-template-columns: minmax(0, 1fr); } }
.fields, fieldset { display: grid; grid-template-columns: repeat(2, minmax(0, 1fr)); gap: 0.4rem; }
fieldset { grid-template-columns: repeat(4, minmax(0, 1fr)); min-width: 0; margin: 0; padding: 0; border: none; }
legend { padding: 0; font-weight: 600; }
label input { width: 100%; }

/* This keeps its height, so that the button below doesn't move as the numbers change. */
.forecast { min-height: 10.2em; }
.aim { pointer-events: none; fill: none; stroke: #ffd54a; stroke-width: 2; stroke-dasharray: 6 4; }

.mark { pointer-events: none; color: #ffab40; }
.mark.daughter { color: #7cc4ff; }
.mark.both { color: #f0a3ff; }
.mark circle { fill: none; stroke: currentColor; stroke-width: 1.5; }
.mark text { fill: currentColor; font-weight: 700; }
.links { max-height: 18rem; margin: 0; padding-left: 3.2rem; overflow-y: auto; }
.links li > span { display: inline-block; min-width: 8rem; }

dialog { max-width: 26rem; padding: 1.25rem; color: inherit; border: 1px solid var(--line); border-radius: 10px; }
dialog::backdrop { background: #0005; }
dialog .tools { justify-content: end; margin-top: 1rem; }
.counts { display: grid; grid-template-columns: 1fr 1fr; margin: 0; padding: 0; list-style: none; }
.links .correct { color: var(--accent); }
.links .wrong { color: var(--bad); }
.links .repeat { color: var(--muted); }

.name { white-space: pre-wrap; }

/* After the first two, these repeat src/tree_style.html. src/tree_page.tests keeps them alike. */
.tree { max-width: 66rem; margin-top: 1rem; overflow-x: auto; background: white; }
.tree ul { display: flex; flex-wrap: wrap; gap: 0 2em; padding: 0; list-style: none; font-weight: 600; }
.tree li::before { content: ""; display: inline-block; width: 24px; margin: 4px 6px 4px 0; border-top: 3px solid; }
.tree li.wrong::before { border-top-style: dashed; }
.tree line, .tree circle { stroke: currentColor; fill: currentColor; stroke-width: 1.5; stroke-linecap: round; }
.tree text { font-size: 11px; fill: #444; dominant-baseline: middle; }
.tree .grid { color: #eee; }
.tree .founder { color: #222; }
.tree .found { color: #0072b2; }
.tree .missed { color: #d98c00; }
.tree .unseen { color: #999; }
.tree .wrong { color: #c4123f; stroke-dasharray: 4 3; }
