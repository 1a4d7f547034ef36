.above { display: flex; flex-wrap: wrap; justify-content: space-between; gap: 0.4rem 1rem; margin-bottom: 0.6rem }
.column-links { display: flex; align-items: center; gap: 0.3rem; margin-left: auto; font-size: 0.8rem; color: var(--muted-foreground) }
.column-links button { font-family: var(--mono); font-weight: 700; background: var(--panel); border: 1px solid var(--border) }
@media print, (width >= 96rem) { .column-links { display: none } }

/* In a window 1,280 wide, this leaves a fourth column's heading and handles in sight.
   style.css scales a printout by these 18rem and 0.5rem. */
.board { position: relative; display: grid; grid-auto-flow: column; grid-auto-columns: minmax(18rem, 1fr); gap: 0.5rem; overflow-x: auto }
.column { outline: none }
header { padding: 0.5rem 0.35rem 0.3rem; border-bottom: 1px solid var(--border); outline-offset: -2px }
.title { display: flex; align-items: center; gap: 0.15rem }
.title b { padding: 0.1rem 0.3rem; border-radius: 5px; background: var(--foreground); color: var(--panel); font: 700 0.8rem/1.2rem var(--mono) }
.title input { font-size: 0.95rem; font-weight: 700 }
.title select { flex: none; width: 6.5rem; color: var(--muted-foreground) }
.load { padding: 0 0 0.4rem 2.05rem; font-size: 0.76rem; color: var(--muted-foreground) }
.captions { padding-left: 1.15rem; font-size: 0.68rem; font-weight: 600; line-height: 1.2; color: var(--muted-foreground) }
.captions span { padding-left: 0.25rem }
.captions small { display: block; font-size: inherit; font-weight: 400 }

.steps { gap: 0; min-height: 1rem; margin: 0; padding: 0 }
.steps > :global(li) { position: relative; gap: 0; margin: 0; padding: 0; border: 0; border-radius: 0; background: var(--panel) }
.steps > :global(li > button) { position: absolute; left: 0; bottom: 0.25rem; width: 1.5rem; min-width: 0; height: 1.5rem; min-height: 0; padding: 3px 4px 3px 8px; background-origin: content-box; background-clip: content-box; opacity: 0.55 }
.steps > :global(li > button:is(:hover, :focus-visible)) { opacity: 1 }

/* An operation's handle is as tall as its 4rem in row_sizes.stet, less 0.25rem at each end. */
.steps > :global(li:has(.operation) > button) { top: 0.25rem; height: 3.5rem; padding-block: 19px }
.step { flex: 1; width: 100%; min-width: 0 }

.hint { padding: 0.5rem 1rem 1.5rem; text-align: center; color: var(--muted-foreground) }
footer { display: flex; gap: 0.25rem; padding: 0.4rem }

@media print {
  .board { grid-auto-columns: minmax(0, 1fr); overflow: visible }
  footer { display: none }

  /* What a page break pushes down mustn't move the rows below it, or the marks would part. */
  .step { position: relative }
  .step > :global(*) { position: absolute; inset: 0 }
}
