.field { display: block; width: 100%; font-size: 11px; user-select: none }

.soil { fill: var(--headland) }
.strip.up { fill: var(--crop-light) }
.strip.down { fill: var(--crop-dark) }
.furrow { fill: #1d3311; opacity: 0.16 }
.unsown { fill: var(--bare) }
.extra { fill: var(--extra) }
.run-over { fill: var(--run-over) }
.hedge { fill: #2f4f25 }
.turn { fill: none; stroke: #8a6c42; stroke-width: 1.5; stroke-dasharray: 3 2.5 }

.pass-plate { fill: #1d3311; opacity: 0.55 }
.pass-number { fill: white; font-weight: 600; text-anchor: middle }
.heading { fill: none; stroke: white; stroke-width: 1.5; stroke-linecap: round }

.pin { --tone: #2b5a1d; --paper: white; --ink: var(--tone); cursor: pointer }
.pin.blocked { --tone: #b3261e }
.pin.chosen, .pin:hover { --paper: var(--tone); --ink: white }
.pin .point { fill: var(--tone) }
.pin .plate { fill: var(--paper); stroke: var(--tone) }
.pin .mark { fill: none; stroke: var(--ink); stroke-width: 1.8; stroke-linecap: round }
.pin text { fill: var(--ink); font-weight: 700; text-anchor: middle }

.ruler { fill: #3d3324 }
.tick { stroke: #b7a584 }
.distance { fill: #f1e6cf }
