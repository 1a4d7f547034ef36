@import "stet/look";

@palette { color: #2f6690; gray: cool; buttons: ink }

:root {
  --radius: 8px;
  --font-size: 14px;
  --mono: ui-monospace, "SF Mono", "Cascadia Mono", Menlo, Consolas, monospace;
  --desk: light-dark(#eceff3, #0e1318);
  --panel: light-dark(#fff, #171e26);
  --steel: light-dark(#c3d3e1, #3b5165);
  --brass: #f7b23b;
  --on-brass: #2e1d00;
  --brass-wash: light-dark(#fff7e6, #2a2418);
  --fault: light-dark(#c22a22, #ff8078);
  --fault-wash: light-dark(#fdeceb, #371d1d);
  --gain: light-dark(#11703f, #62d394);
  --gain-wash: light-dark(#e1f5e9, #153024);
  --hatch: repeating-linear-gradient(135deg, light-dark(#d5dce4, #2e3945) 0 1.5px, transparent 1.5px 7px);
}

/* --below-chart is how far down the window the chart reaches when it sticks to the top.
   17.85rem is its top of 0.5rem and its min-height of 16.6rem in overview.css, and the gap of 0.75rem in app.css.
   That has room for three programs, so a fourth adds a --lane of 2.6rem from chart.css, which makes 20.45rem.
   Each shared axis adds a .shared lane of 1.35rem, until the chart scrolls at 60dvh. */
@media screen and (width >= 70rem) and (height >= 42rem) {
  main { --without-axes: 17.85rem; --below-chart: min(var(--without-axes) + var(--axes) * 1.35rem, 60dvh) }
  :is(.board, .above) :is(input, select, button, header, .step) { scroll-margin-top: calc(var(--below-chart) + 1rem) }
  main:has(.lane.program:nth-child(4)) { --without-axes: 20.45rem }
}

/* Paper can't be scrolled, so it's scaled to give each column the width that it has on a screen.
   That's 18rem and a gap of 0.5rem in board.css, so three columns take 55rem and four take 73.5rem.
   The narrowest paper is A4 in portrait, at 44.8rem inside its margins. At 0.75 it holds 59.7rem, and at 0.58 it holds 77.2rem.
   At 0.75, four columns take just over 55rem of paper, so they only need the smaller scale below 56rem. */
@media print { main { zoom: 0.75 } }
@media print and (width < 56rem) { main:has(.lane.program:nth-child(4)) { zoom: 0.58 } }

html, body { background: var(--desk); font-variant-numeric: tabular-nums }

h1, h2, h3, p { margin: 0 }
h2 { font-size: 0.72rem; font-weight: 700; letter-spacing: 0.07em; text-transform: uppercase; color: var(--muted-foreground) }

.panel { background: var(--panel); border: 1px solid var(--border); border-radius: 10px }
.gain { color: var(--gain) }
.fault { color: var(--fault) }

/* A quiet field reads as plain text until it's pointed at. */
.quiet {
  width: 100%; min-width: 0; height: 1.6rem; min-height: 0; padding: 0 0.3rem;
  border: 1px solid transparent; border-radius: 5px; background-color: transparent; box-shadow: none;
  font-size: 0.82rem; text-overflow: ellipsis;
}
.quiet:hover { border-color: var(--input) }
.quiet:focus { background-color: var(--panel) }
.quiet:invalid { border-color: var(--fault); color: var(--fault) }
select.quiet { padding-right: 1.1rem; background-position: right 9px center, right 5px center; background-size: 4px 4px; font-size: 0.76rem; line-height: 1.5rem }

button.tiny { flex: none; width: 1.5rem; height: 1.5rem; min-height: 0; padding: 0; color: var(--muted-foreground) }

/* An operation's numbers share this grid with the captions at the top of their column. */
.numbers { display: grid; grid-template-columns: minmax(0, 1fr) minmax(0, 1.25fr) minmax(0, 1.1fr) minmax(0, 0.95fr) 4.6rem; gap: 2px }
.numbers input { padding-inline: 0.2rem 0 }
