/* The pond, and everything that's drawn on it. */
:root {
  --snow: light-dark(#fff, #1a2740);
  --ice-rim: light-dark(#93c9e8, #25527c);
  --ice: light-dark(#cdeafa, #35709f);
  --ice-alternate: light-dark(#bee2f6, #306794);
  --ink: light-dark(#1d3450, #eef6ff);
  --gold: #f7b91e;
}

.color-0 { --wool: light-dark(#d93a4a, #ff7078) }
.color-1 { --wool: light-dark(#2459d6, #8fb4ff) }
.color-2 { --wool: light-dark(#14864f, #3ed08a) }
.color-3 { --wool: light-dark(#8a3fd1, #c391f7) }
.color-4 { --wool: light-dark(#dd6410, #ff9040) }
.color-5 { --wool: light-dark(#d6409f, #ff8fd0) }

.pond { display: block; width: 100%; border-radius: 1.25rem; background: var(--snow); box-shadow: 0 0 0 1px var(--border); user-select: none }
.pond text { text-anchor: middle }
.rim { fill: var(--ice-rim) }
.tile { fill: var(--ice) }
.tile.alternate { fill: var(--ice-alternate) }
.coordinate { fill: var(--muted-foreground); font-size: 21px; font-weight: 600 }
.shadow { fill: #0b2a4a; opacity: 0.14 }
.pine { fill: #2f7565; stroke: #2f7565; stroke-width: 5; stroke-linejoin: round }
.snowcap { fill: #fff; stroke: #fff; stroke-width: 2; stroke-linejoin: round }

.flag, .skater { pointer-events: none }
.pennant { fill: var(--gold); stroke: #b97d05; stroke-width: 2; stroke-linejoin: round }
.pole { stroke: var(--ink); stroke-width: 4; stroke-linecap: round }
.flag.spent .pennant { fill: var(--snow); stroke: var(--muted-foreground) }
.flag.spent :is(.pennant, .pole) { opacity: 0.55 }
.holder { fill: var(--wool); stroke: #fff; stroke-width: 2 }

@media (prefers-reduced-motion: no-preference) {
  .skater { transition: transform 0.7s cubic-bezier(0.3, 0.1, 0.3, 1) }
}

.spotlight { fill: var(--snow); fill-opacity: 0.5; stroke: var(--wool); stroke-width: 4 }
.name-tag { fill: var(--ink); stroke: var(--snow); stroke-width: 6; stroke-linejoin: round; paint-order: stroke; font-size: 21px; font-weight: 700 }
.wool { fill: var(--wool) }
.fluff { fill: #fff; stroke: #a9bfd4; stroke-width: 1.5 }
.arms, .boots, .blades, .eyes, .glint { fill: none; stroke-linecap: round }
.arms { stroke: var(--wool); stroke-width: 9 }
.boots { stroke: #26364d; stroke-width: 11 }
.blades { stroke: #8496ab; stroke-width: 3 }
.eyes { stroke: #1d2738; stroke-width: 4.5 }
.ice-block { fill: #bfeeff; fill-opacity: 0.4; stroke: #2f9fdc; stroke-width: 4 }
.glint { stroke: #fff; stroke-width: 5 }
.portrait { flex: none; width: 2.5rem; height: 2.5rem }

.track { stroke: var(--wool); stroke-width: 6; stroke-linecap: round; stroke-dasharray: 1 15; opacity: 0.6; pointer-events: none }
.landing { cursor: pointer }
.landing circle { fill: #fff; fill-opacity: 0.25; stroke: var(--wool); stroke-width: 4; stroke-dasharray: 10 7 }
.previews.waiting .preview:not(.aimed) { opacity: 0.5 }
.aimed .track { stroke-width: 10; stroke-dasharray: none; opacity: 0.75 }
.aimed circle { fill-opacity: 0.8; stroke-width: 7; stroke-dasharray: none }
.preview.scores circle { fill: #ffeeb0; fill-opacity: 0.95 }

.route { pointer-events: none }
.route .track { stroke: #e9a006; stroke-width: 12; stroke-dasharray: none; opacity: 0.9 }
.route circle { fill: #3b2a00; stroke: var(--gold); stroke-width: 4 }
.route text { fill: #fff; font-size: 22px; font-weight: 700 }
