.overview { display: grid; grid-template-columns: 13.5rem minmax(0, 1fr); min-height: 14.5rem; overflow: hidden }
.readout { display: flex; flex-direction: column; gap: 0.2rem; padding: 1rem 1.1rem; border-right: 1px solid var(--border) }
.cycle { font-size: 3.2rem; font-weight: 700; line-height: 1.05; letter-spacing: -0.03em; overflow-wrap: anywhere }
.rate:not(.fault) { color: var(--muted-foreground) }
.scroller { overflow-x: auto; padding: 0.1rem 0 0.5rem 1rem; align-self: center }

.legend { display: grid; gap: 0.2rem; margin: auto 0 0; padding: 0; font-size: 0.76rem; color: var(--muted-foreground); print-color-adjust: exact }
.legend li { display: flex; align-items: center; gap: 0.5rem; margin: 0 }
.legend i { width: 1.3rem; height: 0.75rem; border-radius: 3px }
.critical { background: var(--brass) }
.spare { background: var(--steel) }
.idle { background: var(--hatch); border: 1px solid var(--border) }

@media (width < 50rem) {
  .overview { grid-template-columns: minmax(0, 1fr) }
  .readout { border-right: 0; border-bottom: 1px solid var(--border) }
  .legend { display: flex; flex-wrap: wrap; column-gap: 0.8rem; margin-top: 0.4rem }
}
