main { display: flex; flex-direction: column; gap: 0.75rem; max-width: 112rem; margin: auto; padding: 0.75rem 1rem 3rem }
