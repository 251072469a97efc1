.close-up { display: block; width: 100%; font-size: 11.5px; text-anchor: middle; user-select: none }

.sky { fill: #e6f2f8 }
.hills { fill: #d3e5cf }
.earth { fill: #54402b }

.axle-sprayer { --paint: var(--sprayer); --ink: #124c8a }
.axle-spreader { --paint: var(--spreader); --ink: #8f4700 }
.axle { stroke: var(--paint); stroke-width: 8 }
.axle-name { fill: var(--ink); stroke: #e6f2f8; stroke-width: 3; font-size: 13px; font-weight: 700; paint-order: stroke }
.tire { fill: #25272b; stroke: var(--paint); stroke-width: 2 }
.axle-spreader .tire { fill: var(--paint); fill-opacity: 0.28 }
.lug { fill: none; stroke: #565b63; stroke-width: 7 }

.line-sown { --leaf: #4c8a2b }
.line-run_over { --leaf: var(--run-over) }
.plant path { fill: none; stroke: var(--leaf); stroke-width: 2.4; stroke-linecap: round }
.plant ellipse { fill: var(--leaf) }

.line-sown text, .bracket-name { fill: #eadcc0 }
.line-closed .tag { fill: var(--bare) }
.line-closed text { fill: #2c2113; font-weight: 700 }
.line-extra .tag { fill: var(--extra); stroke: var(--bare); stroke-dasharray: 3 2 }
.line-extra text { fill: white; font-weight: 700 }
.line-run_over .tag { fill: var(--run-over) }
.line-run_over text { fill: white; font-weight: 700 }
.bracket { fill: none; stroke: #b7a584 }
.bracket-name { font-size: 13px }
