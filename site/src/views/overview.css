/* 16.6rem holds a chart of three programs and no shared axes. style.css counts on it. */
.overview { display: grid; grid-template-columns: 13.5rem minmax(0, 1fr); min-height: 16.6rem; overflow: hidden; outline: none }
.previewing { border-color: var(--gain) }
.readout { display: flex; flex-direction: column; gap: 0.2rem; padding: 1rem 1.1rem; border-right: 1px solid var(--border) }
.cycle { font-size: 3.2rem; font-weight: 700; line-height: 1.05; letter-spacing: -0.03em; overflow-wrap: anywhere }
.rate:not(.fault) { color: var(--muted-foreground) }
.rate { overflow: hidden; white-space: nowrap; text-overflow: ellipsis }
.difference, .off-count { font-weight: 700 }
.note { font-size: 0.78rem; line-height: 1.2 }
.decision { display: flex; gap: 0.4rem; margin-top: auto }
.scroller { overflow-x: auto; padding: 0.1rem 0 0.2rem 0.5rem; align-self: center }

.legend { display: grid; gap: 0.2rem; margin: auto 0 0; padding: 0; font-size: 0.76rem; color: var(--muted-foreground); print-color-adjust: exact }
.legend li { display: flex; align-items: center; gap: 0.5rem; margin: 0 }
.legend i { width: 1.3rem; height: 0.75rem; border-radius: 3px }
.critical { background: var(--brass) }
.spare { background: var(--steel) }
.idle { background: var(--hatch); border: 1px solid var(--border) }

/* Where there's room, the chart stays in sight while the columns are edited. */
@media screen and (width >= 70rem) and (height >= 42rem) {
  .overview { position: sticky; top: 0.5rem; z-index: 5; box-shadow: 0 0 0 0.5rem var(--desk) }

  /* With many axes in a short window, the chart scrolls so as to leave room for them. */
  .scroller { max-height: calc(60dvh - 1.25rem) }
}

@media screen and (width < 50rem) {
  .overview { grid-template-columns: minmax(0, 1fr) }

  /* This is as tall as a preview, so that the columns stay put when a drag begins. */
  .readout { min-height: 15rem; border-right: 0; border-bottom: 1px solid var(--border) }
  .legend { display: flex; flex-wrap: wrap; column-gap: 0.8rem; margin-top: auto }
}

@media print { .overview, .scroller { overflow: visible } }
