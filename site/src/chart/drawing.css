.family { width: 100cqw; height: 100cqh; text-anchor: middle }

.threads { opacity: 0.35; transition: opacity 0.2s }
.threads.lit { opacity: 1 }
.threads path { fill: none; stroke-width: 2.2; stroke-linecap: round; stroke-linejoin: round }
.threads circle { fill: #8d7660 }
.mother { stroke: var(--mother) }
.father { stroke: var(--father) }
.brood { stroke: #8d7660 }

.medallion { cursor: pointer }
.disc { fill: #fdeec4; stroke: #e9dfcc; stroke-width: 5 }
.away .disc { fill: var(--paper) }
.ring { fill: none; stroke: var(--gene); stroke-width: 5; transition: stroke-dasharray 0.7s }

.name { font: 700 14px var(--font-heading); fill: var(--ink); stroke: var(--paper); stroke-width: 4; stroke-linejoin: round; paint-order: stroke }
.name.long { font-size: 12px }
.away .name { font-weight: 400; font-style: italic }

.tag rect { fill: white; stroke: var(--gene); stroke-width: 1.5 }
.tag text { fill: var(--gene); font-size: 14px; font-weight: 700 }
.tag .before { font-size: 10.5px; font-weight: 400 }
.tag.changed { transform-origin: 0 -51px; animation: notice 0.6s }
.shows .tag text { font-weight: 400; font-style: italic }
.certain .tag rect { fill: var(--gene) }
.certain .tag text { fill: white }

@keyframes notice { 40% { scale: 1.25 } }

@media (prefers-reduced-motion: reduce) {
  .tag.changed { animation: none }
}
