/* Each row is given its height by row_sizes.stet, which has to match this file: 4rem for an operation,
   1.75rem more for each line of .uses, and 2rem for a mark's .line. Change both together. */
.line { display: flex; align-items: center; gap: 0.2rem }

.operation { display: grid; grid-template-columns: minmax(0, 1fr); align-content: center; gap: 1px; height: 100%; padding: 0 0.35rem 0 1.5rem; border-bottom: 1px solid var(--border) }
.operation.critical { background: var(--brass-wash); box-shadow: inset 3px 0 var(--brass) }
.operation.faulty { background: var(--fault-wash); box-shadow: inset 3px 0 var(--fault) }
.operation.off { background: var(--desk) }
.off :is(input, select):not(:focus) { opacity: 0.55 }
.off .time { color: var(--muted-foreground) }
.name { font-weight: 600; font-size: 0.88rem }
.tool { flex: none; width: 3rem; font: 0.74rem var(--mono); color: var(--muted-foreground) }
.tool::placeholder { opacity: 0.55 }
button.links { width: 2rem; gap: 2px; font-size: 0.72rem }
.unlinked:not(:hover, :focus) { opacity: 0.5 }
.time { flex: none; min-width: 3.2rem; text-align: right; white-space: nowrap }
:is(.numbers, .uses) .quiet:not(:focus) { background-color: color-mix(in srgb, var(--foreground) 4.5%, transparent) }
.uses { display: grid; grid-auto-rows: 1.75rem; align-items: end; column-gap: 2px }
.unused:not(:hover, :focus) { color: var(--muted-foreground); opacity: 0.7 }

/* A mark sits at the bottom of a row that is stretched to end level with its partners. */
.wait { display: flex; flex-direction: column; justify-content: end; height: 100% }
.wait.idle { background: var(--hatch) }
.wait .line { height: 2rem; padding: 0 0.35rem 0 1.85rem; background: var(--desk); border-bottom: 1.5px solid var(--foreground); font-size: 0.76rem; white-space: nowrap }
.wait.faulty .line { border-color: var(--fault); background: var(--fault-wash); color: var(--fault) }
.wait label { display: flex; align-items: center; gap: 0; margin: 0; font: 700 0.82rem var(--mono) }
.wait input { width: 2.5rem; padding: 0 1px; font: inherit; color: inherit }
.partners { flex: 1; overflow: hidden; text-overflow: ellipsis; color: var(--muted-foreground) }

/* A page break pushes a line down by less than its height, so each row keeps that much spare. */
@media print {
  .operation { align-content: start; gap: 0.2rem; padding-top: 0.3rem }
  .line { align-items: start; line-height: 1rem }
  .uses { grid-auto-rows: 1.2rem; align-items: start }
  .quiet, .line :global(button.tiny) { height: 1rem; border: 0; line-height: 1rem }
  select.quiet { padding-right: 0; line-height: 1rem }
}
