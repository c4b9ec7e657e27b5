.calendar { padding: 0; overflow: clip; container-type: inline-size; print-color-adjust: exact }
ul { margin: 0; padding: 0; list-style: none }

.heading, .calendar-row {
  display: grid;
  grid-template-columns: var(--names, 14.5rem) minmax(0, 1fr) var(--first-dates, 8.2rem) 8.2rem;
  column-gap: 1rem;
  align-items: center;
  padding-inline: 1rem;
}

.heading { padding-block: .6rem; font-size: .85em; color: var(--muted-foreground) }
.calendar-row { position: relative; border-top: 1px solid var(--border); break-inside: avoid }
.calendar-row:has(:global(a)):hover { background: color-mix(in oklab, var(--primary) 6%, transparent) }

.has-starts { --names: 12rem; --first-dates: 11rem }
.way { display: grid; grid-column: 2 / -1; grid-template-columns: subgrid; align-items: center; align-self: stretch }
.way + .way { border-top: 1px dashed var(--border) }
.name:has(+ .way + .way) { grid-row: span 2 }

.legend { display: flex; flex-wrap: wrap; gap: 0 .7rem }
.legend span::before { content: ""; display: inline-block; width: .7em; height: .7em; margin-right: .3em; background: var(--ink) }
.legend .today::before { width: 2px }
.scale { container-type: inline-size }
.scale svg { display: block; width: 100%; height: 1.1rem; overflow: visible; font-size: .75rem; fill: var(--muted-foreground); text-anchor: middle }

/* Here an em is the room that all the months' names need. With less, every other one is left out. */
@container (width < 1em) { .scale text:nth-child(even) { fill: none } }

.name { display: grid; padding-block: .3rem; line-height: 1.25; overflow-wrap: anywhere }
.name :global(small) { color: var(--muted-foreground) }
.name :global(a) { color: inherit; font-weight: 600; text-decoration: none }
.name :global(a:hover) { text-decoration: underline }
.name :global(.badge) { justify-self: start; margin-top: .15rem }
.name:has(:global(.row-action)) { position: relative; padding-inline-end: 2rem }
.name :global(.row-action) { position: absolute; inset-inline-end: 0; top: 50%; translate: 0 -50% }
.dates { display: flex; align-items: center; gap: .3em; font-size: .88em; white-space: nowrap }
.dates :global(svg) { display: none }

/* A column's heading says what its dates are for, unless it holds more than one job. */
.calendar:not(.has-starts) .verb, .picking .verb { position: absolute; width: 1px; height: 1px; overflow: hidden; clip-path: inset(50%) }
.verb { min-width: 4.4em; color: var(--muted-foreground) }

.lane { position: relative; display: grid; align-items: center; align-self: stretch; width: 100% }
.backdrop { position: absolute; width: 100%; height: 100% }
.track { position: relative; width: 100%; height: 3rem; contain: size }
.sowing { --ink: var(--sowing) }
.starting { --ink: var(--starting) }
.planting-out { --ink: var(--planting-out) }
.picking { --ink: var(--picking) }
.frost { --ink: var(--frost) }
.today { --ink: var(--foreground) }
.growing { --ink: color-mix(in oklab, var(--muted-foreground) 45%, transparent) }
.month { --ink: var(--border) }
rect { fill: var(--ink) }
line { stroke: var(--ink); vector-effect: non-scaling-stroke }
line.today { stroke-width: 1.5; stroke-dasharray: 3 3 }

/* A bar of one day has to show too. */
.bar { stroke: var(--ink); stroke-width: 2; stroke-linejoin: round; vector-effect: non-scaling-stroke }

@media screen {
  /* The months stay in view, just under the app's bar. */
  .heading { position: sticky; top: calc(var(--spacing) * 13); z-index: 1; background: var(--card) }

  @container (width < 50rem) {
    .heading, .calendar-row { grid-template-columns: 1fr 1fr; row-gap: .25rem }
    .calendar-row { padding-block: .3rem .6rem }
    .legend, .scale, .name, .way, .lane { grid-column: 1 / -1 }
    .way { row-gap: .25rem }
    .way + .way { padding-top: .4rem }
    .has-starts .way { display: flex; flex-wrap: wrap; justify-content: space-between; align-items: end; column-gap: .5rem }
    .column { display: none }
    .name { display: flex; flex-wrap: wrap; align-items: baseline; gap: 0 .5em }
    .track { height: 2.2rem }
    .dates :global(svg) { display: block; color: var(--ink) }
  }
}

@media print {
  .heading, .calendar-row { grid-template-columns: 9rem minmax(0, 1fr) var(--first-dates, 6rem) 6rem; column-gap: .6rem }
  .has-starts { --first-dates: 10rem }
  .track { height: 2.4rem }
}
