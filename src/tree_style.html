<style>
  body { font: 15px/1.5 system-ui, sans-serif; color: #222; max-width: 990px; margin: 2em auto }
  h1 { margin: 0 }
  ul { display: flex; gap: 2em; padding: 0; list-style: none; font-weight: 600 }
  li::before { content: ""; display: inline-block; width: 24px; margin: 4px 6px 4px 0; border-top: 3px solid }
  li.wrong::before { border-top-style: dashed }
  line, circle { stroke: currentColor; fill: currentColor; stroke-width: 1.5; stroke-linecap: round }
  text { font-size: 11px; fill: #444; dominant-baseline: middle }
  .grid { color: #eee }
  .founder { color: #222 }
  .found { color: #0072b2 }
  .missed { color: #d98c00 }
  .unseen { color: #999 }
  .wrong { color: #c4123f; stroke-dasharray: 4 3 }
</style>
