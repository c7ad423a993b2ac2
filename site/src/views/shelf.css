ul {
  display: grid;
  grid-auto-flow: column;
  grid-auto-columns: minmax(6.7rem, 1fr);
  gap: 0.5rem;
  position: relative;
  margin: 0;
  padding: 0.2rem 0 0.1rem;
  list-style: none;
  overflow-x: auto;
}

li { display: flex; flex-direction: column; gap: 0.25rem; text-align: center }
li :global(.home-buttons) { margin-top: auto; flex-direction: column; align-items: stretch }
h3 { margin: 0; font-size: 0.95rem }
dl { display: grid; gap: 2px; margin: 0 }

.cushion { position: relative; isolation: isolate; width: 5.6rem; height: 6rem; margin-inline: auto }
.cushion::before {
  content: "";
  position: absolute;
  inset: auto -0.3rem 0;
  z-index: -1;
  height: 1.35rem;
  border-radius: 50% / 60% 60% 45% 45%;
  background: var(--cushion, #dd9a86);
  box-shadow: inset 0 -5px #3a2b2722;
}
li:nth-child(3n + 2) { --cushion: #8fb9ad }
li:nth-child(3n) { --cushion: #e5c373 }

.leaving .cushion, .leaving dl { opacity: 0.45 }
.spare { color: var(--muted-foreground); font-size: 0.8rem }
.spare .cushion { opacity: 0.5 }

.gene-bar {
  display: flex;
  justify-content: space-between;
  padding: 0 0.3rem;
  border-radius: 4px;
  background: linear-gradient(color-mix(in srgb, var(--gene) 26%, white) 0 0) no-repeat var(--wash);
  font-size: 0.7rem;
  line-height: 1.05rem;
  white-space: nowrap;
  transition: background-size 0.7s;
}
.gene-bar dt, .gene-bar dd { margin: 0; color: inherit; font: inherit }
.gene-bar dd { font-weight: 700 }
.gene-bar.certain { background: var(--gene); color: white }
.gene-bar.shows { background: none; box-shadow: inset 0 0 0 1px var(--gene); color: var(--gene) }
