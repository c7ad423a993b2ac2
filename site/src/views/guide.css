.guide { width: 42rem }
h3 { margin: 0.9rem 0 0; font-family: var(--font-heading); font-size: 1.1rem }
p { margin: 0.3rem 0 0 }
ul { margin: 0.3rem 0 0; padding: 0; list-style: none }
li { display: flex; align-items: center; gap: 0.5rem; margin: 0; --face-size: 2.4rem }
b { color: var(--gene) }
