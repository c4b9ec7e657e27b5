figure { display: grid; gap: .35rem; margin: 0 }
figcaption { font-size: .88em; color: var(--muted-foreground) }
.plot { position: relative }
svg { display: block; width: 100%; height: 17rem; border-radius: calc(var(--radius) * .6) }
.indoors { fill: var(--starting); fill-opacity: .85 }
.growing { fill: var(--sowing); fill-opacity: .85 }
.spare { fill: var(--picking); fill-opacity: .6 }
line { stroke: var(--foreground); vector-effect: non-scaling-stroke }
.goal { position: absolute; left: .5rem; translate: 0 -110%; font-size: .85em; font-weight: 600 }
