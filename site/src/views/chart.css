/* style.css and overview.css count on the heights of the lanes here. */
.chart { position: relative; outline-offset: -2px; --lane: 2.6rem; --names: 6.8rem; min-width: 44rem; padding: 1.8rem 1.3rem 0.3rem 0.5rem; print-color-adjust: exact }
.keys { position: absolute; top: 0.3rem; left: 0.4rem; width: var(--names); font-size: 0.62rem; line-height: 1.1; color: var(--muted-foreground) }
.chart:not(:focus-visible) .keys { display: none }
.programs { position: relative }
.lane { display: grid; grid-template-columns: var(--names) 1fr; align-items: center }
.name { padding-right: 0.6rem; font-size: 0.78rem; color: var(--muted-foreground); overflow: hidden; white-space: nowrap; text-overflow: ellipsis }
.name b { font-family: var(--mono); color: var(--foreground) }
.track { position: relative }
.track > * { position: absolute; top: 0; bottom: 0 }

.program { height: var(--lane) }
.program .track { height: calc(var(--lane) - 0.4rem) }
.idle { background: var(--hatch); border-radius: 5px }
.bar {
  display: grid; grid-template-columns: minmax(0, 1fr); gap: 0; align-content: center;
  min-height: 0; padding: 0; overflow: hidden; container-type: inline-size;
  border-radius: 5px; box-shadow: inset 0 0 0 1px var(--panel); background: var(--steel);
  font-size: 0.72rem; line-height: 1.2; text-align: left; transition: left 0.25s, width 0.25s;
}
.bar > * { padding-left: 0.5rem; overflow: hidden; white-space: nowrap; text-overflow: ellipsis }
.bar span { font-weight: 600 }
.bar small { font-size: 0.66rem; color: inherit }
.bar.critical { background: var(--brass); color: var(--on-brass) }
.bar.moved { background: var(--gain); color: var(--panel) }

/* A screen reader still reads the words of a bar that is too narrow to show them. */
@container (width < 2.2rem) { .bar > * { opacity: 0 } }

/* A short bar on the chain gives both of its lines to its name, which begins above any mark. */
@container (1.3rem <= width < 3rem) {
  .bar.critical span { height: 2.4em; padding: 0; opacity: 1; white-space: normal; text-align: center; font-size: 0.6rem; letter-spacing: -0.02em }
  .bar.critical small { position: absolute; opacity: 0 }
}

.saving {
  position: absolute; inset: 0.2rem 0 0.2rem auto; display: grid; place-content: center; overflow: hidden; white-space: nowrap;
  border: 1px dashed var(--gain); border-radius: 5px; background: var(--gain-wash); color: var(--gain); font-size: 0.8rem; font-weight: 700;
}

.stuck {
  right: 0; display: flex; align-items: center; padding-left: 0.6rem; white-space: nowrap;
  border-left: 3px solid var(--fault); background: var(--fault-wash); color: var(--fault); font-size: 0.78rem; font-weight: 600;
}

.marks { position: absolute; inset: 0 0 0 var(--names); pointer-events: none }
.mark { position: absolute; top: 0; width: 1px; background: var(--foreground); transition: left 0.25s }
.mark span { position: absolute; bottom: 100%; translate: -50%; font: 600 0.66rem/0.85rem var(--mono); white-space: nowrap }
.mark.raised span { margin-bottom: 0.8rem }
.mark i { position: absolute; width: 7px; height: 7px; margin: -3px; rotate: 45deg; background: var(--foreground); outline: 1px solid var(--panel) }

.ruler .track { height: 1.4rem; margin-top: 0.15rem; border-top: 1px solid var(--border) }
.ruler .track span { translate: -50%; font-size: 0.68rem; line-height: 1.2rem; color: var(--muted-foreground); white-space: nowrap }

.shared { height: 1.35rem }
.shared .track { height: 1.2rem }
.band {
  overflow: hidden; white-space: nowrap; text-overflow: ellipsis; text-align: center; font-size: 0.68rem; line-height: 1.2rem;
  border-radius: 4px; background: var(--desk); box-shadow: inset 0 0 0 1px var(--panel);
}
.band.clash { background: var(--fault); color: var(--panel); font-weight: 700; min-width: 4px }
.bar:focus-visible, .band:focus-visible { outline: 2px solid var(--foreground); outline-offset: -2px }

.chain { height: 1.75rem; align-items: start; margin-top: 0.35rem; line-height: 1.2rem }
.chain ol { display: flex; min-width: 0; margin: 0; padding: 0; overflow-x: auto; scrollbar-width: thin; list-style: none; font-size: 0.72rem; white-space: nowrap }
.chain li { margin: 0 }
.chain li + li::before { content: "›"; padding-inline: 0.35rem; color: var(--muted-foreground) }
.chain b { font-family: var(--mono) }

@media (prefers-reduced-motion) { .bar, .mark { transition: none } }

@media print {
  .chart { min-width: 0 }
  .chain { height: auto }
  .chain ol { flex-wrap: wrap; overflow: visible; white-space: normal; overflow-wrap: anywhere }
}
