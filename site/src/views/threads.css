svg { display: block; width: 100% }
text { fill: var(--ink); font: 600 16px var(--font-sans) }
.panel { text-anchor: middle }
.topic { dominant-baseline: central }
.apart { fill: #f1e1b9; shape-rendering: crispEdges }
.rule { stroke: #d9cba5; stroke-width: 1.5; stroke-dasharray: 2 6; stroke-linecap: round }

.your-thread { color: var(--your-ink) }
.her-thread { color: var(--her-ink) }
.thread { fill: none; stroke: currentColor; stroke-width: 5; stroke-linecap: round }
circle { fill: currentColor; stroke: currentColor; stroke-width: 3 }
.her-thread circle { fill: var(--paper) }

@media screen and (prefers-reduced-motion: no-preference) {
  .thread { stroke-dasharray: 1; animation: unspool 2s ease-out }
}
@keyframes unspool { from { stroke-dashoffset: 1 } }

.narrow-chart { display: none; max-width: 32rem }
.narrow-chart text { font-size: 13px }
.narrow-chart .thread { stroke-width: 3 }
.narrow-chart circle { stroke-width: 2 }

@media screen and (max-width: 48rem) {
  .wide-chart { display: none }
  .narrow-chart { display: block }
}

/* A high-contrast theme replaces the paper behind the chart, but none of the chart's own colors. */
@media screen and (forced-colors: active) {
  text { fill: CanvasText }
  .apart { fill: color-mix(in srgb, CanvasText 12%, Canvas) }
  .rule { stroke: CanvasText }
  .her-thread circle { fill: Canvas }
}
