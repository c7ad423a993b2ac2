ul {
  display: grid;
  grid-auto-flow: column;
  grid-auto-columns: minmax(6.7rem, 1fr);
  gap: 0.5rem;
  position: relative;
  margin: 0;
  padding: 0.2rem 0 0.1rem;
  list-style: none;
  overflow-x: auto;
}

li { display: flex; flex-direction: column; gap: 0.25rem; text-align: center }
li :global(.home-buttons) { margin-top: auto; flex-direction: column; align-items: stretch }
h3 { margin: 0; font-size: 0.95rem }
li p { margin: 0; color: var(--muted-foreground); font-size: 0.76rem; line-height: 1.25 }

.cushion { position: relative; isolation: isolate; width: 5.6rem; height: 6rem; margin-inline: auto }
.cushion::before {
  content: "";
  position: absolute;
  inset: auto -0.3rem 0;
  z-index: -1;
  height: 1.35rem;
  border-radius: 50% / 60% 60% 45% 45%;
  background: var(--cushion, #dd9a86);
  box-shadow: inset 0 -5px #3a2b2722;
}
li:nth-child(3n + 2) { --cushion: #8fb9ad }
li:nth-child(3n) { --cushion: #e5c373 }

.spare .cushion { opacity: 0.5 }

.retired { position: absolute; padding: 0 0.3rem; border-radius: 4px; background: var(--wash); font-size: 0.68rem; rotate: -8deg }

.doorway {
  width: 5.8rem;
  height: 6rem;
  margin-inline: auto;
  padding-top: 0.5rem;
  border: 4px solid #b88c5c;
  border-bottom: none;
  border-radius: 3rem 3rem 0 0;
  background: linear-gradient(#d3e8ef 72%, #bfd6a4 0);
}

#door { outline: none }
#asked-for { color: var(--gene); font-weight: 600 }

.ask-shelter { display: flex; align-items: center; gap: 0.5rem; margin-top: 0.5rem }
.ask-shelter button { flex: none }
.ask-shelter small { color: var(--muted-foreground); font-size: 0.72rem; line-height: 1.1 }

/* Above the door, it takes no room from the chart. */
@media (width >= 60rem) {
  .shelf { display: grid; grid-template-columns: auto minmax(0, 1fr); column-gap: 1rem }
  ul { grid-column: 1 / -1 }
  .ask-shelter { grid-area: 1 / 2; flex-direction: row-reverse; margin: 0; text-align: end }
}

@media (width < 60rem) {
  ul { grid-auto-flow: row; grid-template-columns: repeat(auto-fill, minmax(6.7rem, 1fr)); row-gap: 1rem }
}
