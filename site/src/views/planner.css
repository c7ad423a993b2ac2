.planner { outline: none; --row-background: transparent }
h2 { outline: none; scroll-margin-top: 7rem }
p { margin: 0.4rem 0; font-size: 0.8rem }

.goal-picker { display: flex; flex: 1; align-items: center; gap: 0.5rem; --face-size: 2.4rem }
.goal-picker select { flex: 0 1 14rem; min-width: 0 }

.parent { display: inline-flex; align-items: center; gap: 0.3rem; vertical-align: middle; white-space: normal; --face-size: 2.2rem }

/* A crowded house has dozens of rows, and a move shouldn't wait for faces that are out of sight. */
.parent :global(.face-icon) { content-visibility: auto }

.note { display: block; overflow-wrap: anywhere }

/* Where the table turns its rows into cards, the notes get a line to themselves. */
@container (max-width: 48rem) {
  .planner :global(tbody tr) { display: grid; grid-template-columns: repeat(2, minmax(0, 1fr)) 4.6rem 4.6rem auto; align-items: center; gap: 0 0.4rem; padding-block: 0.4rem }
  .planner :global(tbody td) { grid-area: 1 / auto; order: 0; width: auto; max-width: none; margin: 0 }
  .planner :global(tbody td:last-child) { justify-self: end }
  .planner :global(tbody td.wrap) { grid-area: 3 / 1 / auto / -1 }
  .planner :global(tbody td.wrap::before), .planner :global(tbody tr::after) { display: none }
}

/* On a phone, so does the pair. */
@container (max-width: 28rem) {
  .planner :global(tbody tr) { grid-template-columns: repeat(6, minmax(0, 1fr)) }
  .planner :global(tbody td) { grid-area: 2 / span 2 }
  .planner :global(tbody td.card-top) { grid-area: 1 / span 3 }
}

@media (max-width: 40rem) {
  .goal-picker { flex-basis: 100%; order: 1 }
}
