section { display: grid; grid-template-columns: minmax(0, 1fr); gap: 0.5rem }
p { font-size: 0.8rem; color: var(--muted-foreground) }
.suggestion {
  display: grid; grid-template-columns: minmax(0, 1fr) auto; gap: 0.1rem 0.5rem; padding: 0.6rem 0.75rem;
  border: 1px solid var(--border); border-radius: var(--radius); text-align: left; overflow-wrap: anywhere;
}
.suggestion small { grid-column: 1 / -1; color: var(--muted-foreground) }
.suggestion:hover { border-color: var(--gain) }
.suggestion[aria-pressed="true"] { border-color: var(--gain); background: var(--gain-wash) }
