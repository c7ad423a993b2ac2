/* It hangs from the top, so that the goal stays in place however many rows there are. */
.planner { width: 54rem; margin-top: 1rem; --row-background: var(--paper) }
p { margin: 0.5rem 0 }

.goal-picker { display: flex; align-items: center; gap: 0.5rem; margin-top: 0.5rem; --face-size: 2.6rem }
.goal-picker select { flex: 0 1 14rem; min-width: 0 }

.parent { display: inline-flex; align-items: center; gap: 0.3rem; vertical-align: middle; white-space: normal; --face-size: 2.2rem }
.note { display: block; overflow-wrap: anywhere }

/* Where the table turns its rows into cards, each has the pair, then its chances and its button, and then its notes. */
@media (max-width: 48rem) {
  .planner :global(tbody tr) { display: grid; grid-template-columns: repeat(6, minmax(0, 1fr)); align-items: center; gap: 0.2rem 0.4rem }
  .planner :global(tbody td) { grid-area: 2 / span 2; order: 0; width: auto; max-width: none; margin: 0 }
  .planner :global(tbody td.card-top) { grid-area: 1 / span 3 }
  .planner :global(tbody td:last-child) { justify-self: end }
  .planner :global(tbody td.wrap) { grid-area: 3 / span 6 }
  .planner :global(tbody td.wrap::before) { display: none }
}
