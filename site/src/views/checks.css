section { display: grid; grid-template-columns: minmax(0, 1fr); gap: 0.5rem; outline: none }
.clear { display: grid; grid-template-columns: auto 1fr; gap: 0.5rem; align-items: center; padding: 0.6rem 0.75rem; border-radius: var(--radius); background: var(--gain-wash); color: var(--gain) }
.finding { display: grid; gap: 0.3rem; justify-items: start; padding: 0.65rem 0.75rem; border-radius: var(--radius); background: var(--brass-wash); font-size: 0.82rem; overflow-wrap: anywhere }
.finding h3 { font-size: 0.88rem; font-weight: 700 }
.finding button { height: auto; margin-top: 0.2rem; white-space: normal }
.is-fault { background: var(--fault-wash) }
.is-fault h3 { color: var(--fault) }

@media print { .finding { break-inside: avoid } }
