.calendar { padding: 0; overflow: clip; container-type: inline-size; print-color-adjust: exact }
ul { margin: 0; padding: 0; list-style: none }

.heading, .calendar-row {
  display: grid;
  grid-template-columns: 14.5rem minmax(0, 1fr) 8.2rem 8.2rem;
  column-gap: 1rem;
  align-items: center;
  padding-inline: 1rem;
}

.heading { padding-block: .6rem; font-size: .85em; color: var(--muted-foreground) }
.calendar-row { position: relative; border-top: 1px solid var(--border); break-inside: avoid }
.calendar-row:has(:global(a)):hover { background: color-mix(in oklab, var(--primary) 6%, transparent) }

.legend { display: flex; flex-wrap: wrap; gap: 0 .7rem }
.legend span::before { content: ""; display: inline-block; width: .7em; height: .7em; margin-right: .3em; background: var(--ink) }
.legend .today::before { width: 2px }
.scale { display: block; width: 100%; height: 1.1rem; font-size: .75rem; fill: var(--muted-foreground); text-anchor: middle }

.name { display: grid; padding-block: .3rem; line-height: 1.25; overflow-wrap: anywhere }
.name :global(small) { color: var(--muted-foreground) }
.name :global(a) { color: inherit; font-weight: 600; text-decoration: none }
.name :global(a:hover) { text-decoration: underline }
.name:has(:global(.row-action)) { position: relative; padding-inline-end: 2rem }
.name :global(.row-action) { position: absolute; inset-inline-end: 0; top: 50%; translate: 0 -50% }
.dates { display: flex; align-items: center; gap: .3em; font-size: .88em; white-space: nowrap }
.dates :global(svg) { display: none }

.track { display: block; width: 100%; height: 100%; min-height: 3rem; contain: size }
.sowing, .sow { --ink: var(--sowing) }
.picking, .pick { --ink: var(--picking) }
.frost { --ink: var(--frost) }
.today { --ink: var(--foreground) }
.growing { --ink: color-mix(in oklab, var(--muted-foreground) 45%, transparent) }
.month { --ink: var(--border) }
rect { fill: var(--ink) }
line { stroke: var(--ink); vector-effect: non-scaling-stroke }
line.today { stroke-width: 1.5; stroke-dasharray: 3 3 }

/* A bar of one day has to show too. */
rect.sowing, rect.picking { stroke: var(--ink); stroke-width: 2; stroke-linejoin: round; vector-effect: non-scaling-stroke }

@media screen {
  /* The months stay in view, just under the app's bar. */
  .heading { position: sticky; top: calc(var(--spacing) * 13); z-index: 1; background: var(--card) }

  @container (width < 50rem) {
    .heading, .calendar-row { grid-template-columns: 1fr 1fr; row-gap: .25rem }
    .calendar-row { padding-block: .3rem .6rem }
    .legend, .scale, .name, .track { grid-column: 1 / -1 }
    .column { display: none }
    .name { display: flex; flex-wrap: wrap; align-items: baseline; gap: 0 .5em }
    .track { height: 2.2rem; min-height: 0 }
    .dates :global(svg) { display: block; color: var(--ink) }
  }
}

@media print {
  .heading, .calendar-row { grid-template-columns: 9rem minmax(0, 1fr) 6rem 6rem; column-gap: .6rem }
  .track { min-height: 2.4rem }
}
