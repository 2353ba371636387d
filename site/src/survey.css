.plan { position: absolute; inset: 0; width: 100%; height: 100%; background: #efe7d0; pointer-events: none; user-select: none; }
.drawing { --ink: #3b3526; --small: 19px; --size: 1; fill: none; stroke-linecap: round; stroke-linejoin: round; }
text { fill: var(--ink); stroke: none; font: italic calc(var(--small) * 1.4) var(--font-heading); text-anchor: middle; dominant-baseline: central; }

.lawn { fill: #fdfaef; }
.houses { fill: #ded3b6; stroke: var(--ink); stroke-width: 5; }
.grid line { stroke: #7d9a9a; stroke-opacity: 0.4; stroke-width: 2; }
.grid text { fill: #4f625f; font: var(--small) var(--font-sans); paint-order: stroke; stroke: #e9e0c7; stroke-width: 6; }
.fence { stroke: #6b5232; stroke-width: 4; }
.posts { stroke-width: 13; stroke-linecap: square; stroke-dasharray: 0 100; }
.past { background: #e2cfa6; }
.past .lawn { fill: #f7ecd2; }
.north circle { stroke: var(--ink); stroke-width: 2; }
.north path { fill: var(--ink); }

.obstacle { fill: #dcd8cc; stroke: var(--ink); stroke-width: 3; }
.obstacle text { text-transform: capitalize; }
.pond { fill: #d3e6e8; }
.patio { fill: #f0e4c8; }
.contour { fill: none; stroke-width: 1.5; stroke-opacity: 0.4; }
.hatched { fill: url(#hatching); }
pattern path { stroke: var(--ink); stroke-opacity: 0.25; stroke-width: 1.5; }

.opened { stroke: #f0dfb9; }
.peephole { fill: #f0dfb9; stroke: #8a6842; stroke-width: 2.5; }
.cut { stroke: #8a6842; stroke-width: 3; stroke-dasharray: 14 6 1 6; }
.runners { stroke: #3a9e38; stroke-width: calc(5px * var(--size)); }
.joints { stroke-width: calc(10px * var(--size)); }
.lifeless { stroke: #857a88; }
.lifeless .stems { stroke-linecap: butt; stroke-dasharray: 3 4; }
.lifeless .joints { stroke-linecap: square; stroke-width: calc(7px * var(--size)); }
.buried { stroke: #1fa3d8; stroke-width: 10; }
.struck { stroke: #f26a00; stroke-width: 5; }
.chalk { stroke: #b48cec; stroke-width: 7; }
.halo { stroke: #fdfaef; stroke-width: calc(26px * var(--size)); }
.good-guess { stroke: #06402f; stroke-width: calc(22px * var(--size)); }
.bad-guess { stroke: #c01243; stroke-width: calc(17px * var(--size)); }
.hollow { stroke: white; stroke-width: calc(9px * var(--size)); }

.mark { fill: #eef6dc; stroke: #3f6b35; stroke-width: 2.5; }
.mark > *, .numeral { scale: var(--size); }
.mark.dead { fill: #e2ddd6; stroke: #4d464e; stroke-width: 3.5; stroke-linecap: butt; stroke-dasharray: 8 6.9; }
.mown { fill: #fde9e1; stroke: #b8301c; }
.new_shoot { fill: #24501b; stroke: #fdfaef; }
.new_next_door { fill: #b8301c; stroke: #fdfaef; }
.numeral { fill: #10170a; stroke: #fdfaef; stroke-width: 3; paint-order: stroke; font: 700 27px var(--font-sans); }
.numeral:is(.new_shoot, .new_next_door) { fill: white; stroke: #24501b; }
.numeral.new_next_door { stroke: #b8301c; }

.cursor { stroke: #0f7fb0; stroke-width: 5; }
.cursor .spade { stroke: #f26a00; }
.peg { fill: white; }
.rim { stroke: var(--ink); stroke-dasharray: 0 10; }
.tip { fill: #a273e0; stroke: var(--ink); stroke-width: 2; }

/* Living canes stand at least 56 cm apart, so their marks can grow to that and not overlap. */
@container (width < 720px) or (height < 550px) {
  .plan { --size: 1.45; --small: 30px; }
  .plan .numeral { font-size: 31px; }
}

/* A cane can stand anywhere in the frame but on the houses, so these go in the bottom corners, on either
   side of the hint. Their type is 50 cm high at the plan's scale. */
.captions { position: absolute; inset: auto 0.5em 0.3em; display: flex; justify-content: space-between; font: italic min(2.84cqw, 3.73cqh) / 1.1 var(--font-heading); pointer-events: none; user-select: none; }
.title { color: #3b3526bf; }
.stamp { color: #7a3f14; font-weight: 700; }

/* On a phone the hint takes the whole width, but there's room above the frame. */
@container (aspect-ratio < 1.15) {
  .captions { inset: 0.15em 0.5em auto; }
}

.plan-controls { display: flex; gap: 0.4rem; align-items: center; min-height: 2rem; }
.plan-controls label { margin-right: auto; }
.plan-controls button { min-height: 2rem; }

.key { padding: 0.5rem 0.6rem; border: 1px solid #cfc4a4; border-radius: 8px; background: #fdfaef; font-size: 0.72rem; line-height: 1.25; }
.key ul { display: grid; grid-template-columns: repeat(2, auto); gap: 0.05rem 0.3rem; margin-top: 0.3rem; padding: 0; list-style: none; }
.key li { display: flex; gap: 0.25rem; align-items: center; margin: 0; }
.key svg { flex: none; width: 24px; height: 20px; }
.key span::first-letter { text-transform: uppercase; }
