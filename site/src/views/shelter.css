.shelter { width: 26rem }
h2 { font-size: 1.6rem }
form { gap: 0.6rem; margin-top: 0.4rem }
p.muted { font-size: 0.8rem }
p { margin: 0; overflow-wrap: anywhere }
label { color: var(--gene); font-weight: 600 }
