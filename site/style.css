@import "stet/look";

@palette { color: #b04a32; gray: warm }

:root {
  --font-heading: "Iowan Old Style", "Palatino Linotype", Palatino, Georgia, serif;
  --radius: 10px;
  --ink: #3a2b27;
  --paper: #fffcf5;
  --wash: #f5eee0;
  --edge: #e4d6bd;
  --mother: #c2566e;
  --father: #3a8796;
}

html, .page { background: #f2e7d3; color: var(--ink) }

.gene-gray { --gene: #526a8c }
.gene-long { --gene: #44794f }
.gene-chocolate { --gene: #92552e }
.gene-points { --gene: #85509c }
.gene-plain { --gene: #574d52 }

.page { max-width: 110rem; margin-inline: auto; padding: 0 min(1rem, 2vw) 1rem }

.masthead { display: flex; flex-wrap: wrap; align-items: center; gap: 0.3rem 1rem; padding: 0.6rem 0 }
.masthead h1 { margin: 0; font-size: 1.7rem; font-style: italic }
.masthead p { margin: 0; font-weight: 600 }
.masthead nav { display: flex; flex-wrap: wrap; gap: 0.3rem; margin-left: auto }

button:not(.plain, .primary, .ghost, .danger, .grant, [role="tab"]) {
  background: var(--paper);
  box-shadow: inset 0 0 0 1px #d3c0a0;
  &:hover:enabled { background: #fdeec4 }
}

.panel {
  min-width: 0;
  padding: 0.7rem 0.9rem;
  border: 1px solid var(--edge);
  border-radius: 16px;
  background: var(--paper);
  box-shadow: 0 2px 0 var(--edge);
}
.panel > header { display: flex; flex-wrap: wrap; align-items: center; justify-content: space-between; gap: 0.3rem 1rem }
h2 { margin: 0; font-family: var(--font-heading); font-size: 1.2rem }
.panel > header p { margin: 0; font-size: 0.8rem }

.cat-name { font-family: var(--font-heading); font-weight: 700; overflow-wrap: anywhere }
.cat-name svg { width: 0.85em; height: 0.85em; margin-left: 0.2em; vertical-align: -0.08em; stroke-width: 2.6 }
.cat-name.female svg { color: var(--mother) }
.cat-name.male svg { color: var(--father) }

#goal, .best-mate { color: var(--primary-text) }
#goal svg, .best-mate svg { width: 1em; height: 1em; margin-right: 0.25em; vertical-align: -0.14em }
.best-mate { font-size: 0.72rem; font-weight: 600; line-height: 1.15; overflow-wrap: anywhere }
.best-mate.unpaired { color: var(--muted-foreground); font-weight: 400 }

.home-buttons { display: flex; flex-wrap: wrap; align-items: center; gap: 0.25rem 0.4rem; outline: none }
.home-buttons small { font-size: 0.72rem; line-height: 1.1 }
.home-buttons .grant { height: auto; flex-wrap: wrap; gap: 0 0.3rem; background: #fbdfe0; white-space: normal }

/* A cat that's leaving isn't faded, since that would make a black coat look gray. */
.leaving { border-radius: var(--radius); background: repeating-linear-gradient(135deg, #efe2c8 0 6px, transparent 0 12px) }

.hearts { color: #c9405b }

.portrait-button { display: block; width: 100%; padding: 0; background: none; cursor: pointer }
.face-icon { flex: none; width: var(--face-size); height: var(--face-size) }

.notice { display: flex; align-items: center; margin: 0; padding: 0.4rem 0.7rem; border-radius: var(--radius); background: #fdeec4; font-size: 0.8rem }

dialog { max-width: calc(100vw - 1.5rem); background: var(--paper) }
.dialog-top { display: flex; align-items: center; justify-content: space-between; gap: 1rem }
.dialog-top h2 { font-size: 1.6rem }

.nursery { outline: none }
.nursery [role="tabpanel"] { margin: 0; padding: 0 }

main { display: grid; grid-template-columns: minmax(0, 1fr); gap: 0.75rem }

/* It's always there, since giving the chart a new sibling would restyle all of it. */
.plan-place { display: contents }

.sidebar { display: flex; flex-direction: column; gap: 0.75rem; min-height: 0 }

@media (max-width: 40rem) {
  .masthead, .masthead nav { justify-content: center }
  .masthead h1, .masthead nav { width: 100%; text-align: center }
}

/* On a wide screen, the whole game fits in the window. */
@media (min-width: 60rem) {
  main { grid-template: minmax(0, 1fr) auto / minmax(0, 1fr) 25rem; height: max(45rem, 100dvh - 4.6rem) }

  /* The plan takes the chart's place. Unlike other ways to hide it, this is quick to undo. */
  .planner, .chart { grid-area: 1 / 1 }
  .planner { z-index: 1 }
  .chart.covered { content-visibility: hidden; opacity: 0 }

  .chart.tall { grid-row: 1 / 3 }
  .chart.tall ~ .shelf { display: none }
  .sidebar { grid-area: 1 / 2 / 3 }

  /* A shadow shows along the bottom for as long as there's more to scroll to. */
  .nursery, .planner {
    flex: 1;
    position: relative;
    overflow-y: auto;
    background:
      linear-gradient(transparent, var(--paper) 30%) bottom / 100% 4rem no-repeat local,
      linear-gradient(transparent, #d3c0a0) bottom / 100% 2.5rem no-repeat,
      var(--paper);
  }
}
