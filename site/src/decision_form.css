.decision { display: grid; grid-template-columns: repeat(auto-fit, minmax(min(16rem, 100%), 1fr)); gap: 1.5rem 3rem; background: var(--wash) }
form { display: flex; flex-direction: column; gap: 0.75rem }
form button { align-self: start; margin-top: auto }
form button:not(.primary) { border: 1px solid var(--input); background: var(--card) }
