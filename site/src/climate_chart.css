figure { margin: 0; print-color-adjust: exact }
svg { display: block; width: 100%; height: auto; border-radius: calc(var(--radius) * .6) }
div { display: grid; grid-template-columns: repeat(12, 1fr); margin-top: .2rem; text-align: center; font-size: .72em; color: var(--muted-foreground) }
.frost { fill: var(--frost) }
.season { fill: var(--season) }
.average { fill: var(--picking) }
.freezing { fill: var(--ice) }
line { stroke: var(--muted-foreground); stroke-width: .5 }
