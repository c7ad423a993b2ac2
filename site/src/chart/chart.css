.chart { display: grid; grid-template: auto minmax(0, 1fr) / minmax(0, 1fr); gap: 0.4rem }
h2 em { color: var(--gene) }

header h2 { margin-right: auto }

.genes { display: flex; flex-wrap: wrap; gap: 0.25rem }
.genes button {
  align-items: center;
  padding: 0.25rem 0.55rem;
  border: 1.5px solid var(--gene);
  border-radius: 1rem;
  color: var(--gene);
  font-size: 0.78rem;
  font-weight: 600;
}
.genes button[aria-pressed="true"] { background: var(--gene); color: white }

.welcome { max-width: 36rem; margin: 0 auto 0.3rem; font: italic 1.05rem / 1.35 var(--font-heading); text-align: center }

@media (width < 60rem) {
  .chart { display: flex; flex-direction: column; max-height: 26rem }
  .resize { display: none }
  .genes button { padding-inline: 0.45rem; font-size: 0.74rem }
}
