.pairing { display: grid; gap: 0.5rem; margin-top: 0.5rem }
h3 { margin: 0; font-size: 0.9rem }
p { margin: 0; font-size: 0.8rem }

.picker { display: grid; grid-template-columns: 3.4rem 1fr; align-items: center }
.picker > div { display: flex; flex-wrap: wrap; gap: 0.3rem }
.picker button {
  display: flex;
  align-items: center;
  gap: 0.25rem;
  padding: 0.15rem 0.6rem 0.15rem 0.3rem;
  border: 2px solid var(--edge);
  border-radius: 12px;
  line-height: 1.05;
  --face-size: 2.4rem;
}
.picker button[aria-pressed="true"] { border-color: var(--primary); background: #fbe9dd }
.picker small { display: block; font-size: 0.68rem; color: var(--primary-text) }

.prospects { display: grid; gap: 0.45rem; padding: 0.6rem; border-radius: 12px; background: var(--wash) }

dl { display: grid; grid-template-columns: repeat(5, 1fr); margin: 0; text-align: center }
dl div { display: flex; flex-direction: column-reverse }
dt { margin: 0; color: var(--gene); font-size: 0.72rem }
dd { margin: 0; color: var(--gene); font-size: 1.05rem; font-weight: 700; line-height: 1.1 }

ul { display: flex; flex-wrap: wrap; gap: 0.22rem; margin: 0; padding: 0; list-style: none }
li {
  display: flex;
  align-items: center;
  gap: 0.2rem;
  margin: 0;
  padding: 0.05rem 0.45rem 0.05rem 0.2rem;
  border-radius: 1rem;
  background: var(--paper);
  font-size: 0.72rem;
  --face-size: 1.4rem;
}

.prospects h3 { display: flex; flex-wrap: wrap; align-items: baseline; justify-content: space-between }
h3 small { font-size: 0.7rem; font-weight: 400 }
.star { color: #c08a12 }
