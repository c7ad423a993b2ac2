dl { display: grid; gap: 2px; margin: 0 }

.gene-bar {
  display: flex;
  justify-content: space-between;
  padding: 0 0.3rem;
  border-radius: 4px;
  background: linear-gradient(color-mix(in srgb, var(--gene) 26%, white) 0 0) no-repeat var(--wash);
  font-size: 0.7rem;
  line-height: 0.95rem;
  white-space: nowrap;
  transition: background-size 0.7s;
}
.gene-bar dt, .gene-bar dd { margin: 0; color: inherit; font: inherit }
.gene-bar dd { font-weight: 700 }
.gene-bar.certain { background: var(--gene); color: white }
.gene-bar.shows { background: none; box-shadow: inset 0 0 0 1px var(--gene); color: var(--gene) }
