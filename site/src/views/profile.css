.profile { width: 44rem }
.halves { display: grid; grid-template-columns: 15rem 1fr; gap: 1.4rem; --gap: 0.5rem }
.frame { padding: 1.4rem 0.6rem 0.4rem; border: 5px double #c79b62; border-radius: 8rem 8rem 12px 12px; background: #fdeec4 }
p { margin: 0 }

form { display: flex; flex-direction: row; gap: 0.4rem }
input { flex: 1; width: 0 }
#name-refusal { min-height: 1lh; font-size: 0.82rem }

dl { display: grid; gap: 0.75rem; margin: 0 0 0.5rem }
dt { display: flex; justify-content: space-between; margin: 0; border-bottom: 2px solid; color: var(--gene); font-size: 1rem; font-weight: 600 }
dd { margin: 0.2rem 0 0; font-size: 0.82rem }

@media (max-width: 40rem) {
  .halves { grid-template-columns: 1fr }
  .frame { width: 14rem; margin-inline: auto }
}
