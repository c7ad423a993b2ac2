.chart { display: grid; grid-template: auto minmax(0, 1fr) / minmax(0, 1fr); gap: 0.4rem }
h2 em { color: var(--gene) }

header h2 { margin-right: auto }

.genes { display: flex; flex-wrap: wrap; gap: 0.25rem }
.genes button {
  align-items: center;
  padding: 0.25rem 0.55rem;
  border: 1.5px solid var(--gene);
  border-radius: 1rem;
  color: var(--gene);
  font-size: 0.78rem;
  font-weight: 600;
}
.genes button[aria-pressed="true"] { background: var(--gene); color: white }

#chart-frame { container-type: size }
#chart-frame :global(.zoomable-frame) { background: radial-gradient(var(--edge) 1px, transparent 1.2px) 0 0 / 18px 18px }
.welcome { max-width: 36rem; margin: 0 auto 0.3rem; font: italic 1.05rem / 1.35 var(--font-heading); text-align: center }
.family { width: 100cqw; height: 100cqh; text-anchor: middle }

.threads { opacity: 0.35; transition: opacity 0.2s }
.threads.lit { opacity: 1 }
.threads path { fill: none; stroke-width: 2.2; stroke-linecap: round; stroke-linejoin: round }
.threads circle { fill: #8d7660 }
.mother { stroke: var(--mother) }
.father { stroke: var(--father) }
.brood { stroke: #8d7660 }

.medallion { cursor: pointer }
.disc { fill: #fdeec4; stroke: #e9dfcc; stroke-width: 5 }
.away .disc { fill: var(--paper) }
.ring { fill: none; stroke: var(--gene); stroke-width: 5; transition: stroke-dasharray 0.7s }

.name { font: 700 14px var(--font-heading); fill: var(--ink); stroke: var(--paper); stroke-width: 4; stroke-linejoin: round; paint-order: stroke }
.name.long { font-size: 12px }
.away .name { font-weight: 400; font-style: italic }

.tag rect { fill: white; stroke: var(--gene); stroke-width: 1.5 }
.tag text { fill: var(--gene); font-size: 14px; font-weight: 700 }
.tag .before { font-size: 10.5px; font-weight: 400 }
.tag.changed { transform-origin: 0 -51px; animation: notice 0.6s }
.shows .tag text { font-weight: 400; font-style: italic }
.certain .tag rect { fill: var(--gene) }
.certain .tag text { fill: white }

@media (width < 60rem) {
  /* The frame takes every swipe, so it leaves a third of the window to scroll the page by. */
  .chart { display: flex; flex-direction: column; max-height: 26rem }
  #chart-frame { display: grid; grid-template: minmax(0, 1fr) / minmax(0, 1fr); flex: 0 1 66.6svh; min-height: 0 }

  .resize { display: none }
  .genes button { padding-inline: 0.45rem; font-size: 0.74rem }
}

@keyframes notice { 40% { scale: 1.25 } }

@media (prefers-reduced-motion: reduce) {
  .tag.changed { animation: none }
}
