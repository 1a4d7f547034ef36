main { display: flex; flex-direction: column; gap: 0.75rem; max-width: 112rem; margin: auto; padding: 0.75rem 1rem 3rem }

.workspace { display: grid; grid-template-columns: minmax(0, 1fr) 18.5rem; gap: 0.75rem; align-items: start }
aside { display: grid; gap: 1.25rem; padding: 0.9rem }

@media screen and (width >= 70rem) and (height >= 42rem) {
  aside { position: sticky; top: var(--below-chart); max-height: calc(100dvh - var(--below-chart) - 0.5rem); overflow-y: auto }
}

@media print, (width < 70rem) {
  .workspace { grid-template-columns: minmax(0, 1fr) }
}

@media print { main { padding: 0 2px } }
