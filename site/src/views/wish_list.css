ul { display: grid; grid-template-columns: repeat(3, 1fr); gap: 0.5rem; margin: 0.4rem 0 0; padding: 0; list-style: none }

.wish {
  margin: 0;
  border-radius: 3px;
  background: #fdf2d2;
  box-shadow: 0 1px 3px #3a2b2733;
  font-size: 0.76rem;
  line-height: 1.2;
  rotate: -1deg;
  --face-size: 2.3rem;
}
.wish:nth-child(2) { rotate: 1.2deg }
.wish.granted { background: #fbdfe0 }
.wish:hover { box-shadow: 0 0 0 2px var(--primary) }
button { display: flex; flex-direction: column; align-items: stretch; justify-content: start; gap: 0; width: 100%; height: 100%; padding: 0.3rem 0.45rem 0.4rem; cursor: pointer }
.top { display: flex; align-items: center; justify-content: space-between }
small { display: block; font-size: 0.7rem; text-wrap: balance }
