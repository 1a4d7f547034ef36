section { display: flex; flex-wrap: wrap; align-items: center; gap: 0.3rem 0.5rem; outline: none }
h2 { padding-left: 0.4rem }
.axis-chip { display: flex; align-items: center; padding: 1px; border-radius: 7px }
.axis-chip input { field-sizing: content; width: auto; min-width: 2.2rem; max-width: 12rem; font-weight: 600 }
form { display: flex; flex-direction: row; align-items: center; gap: 0.2rem; margin: 0 }
form input.quiet { width: 8rem; border-color: var(--border); background-color: var(--panel) }
