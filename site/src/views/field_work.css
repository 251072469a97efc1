.work-sprayer { --paint: var(--sprayer); --wash: #bfe9ff }
.work-spreader { --paint: var(--spreader); --wash: #fff }

.treated { fill: var(--wash); fill-opacity: 0.36; stroke: var(--wash); stroke-opacity: 0.7; stroke-width: 0.6 }
.seam-miss { fill: url(#miss) }
.seam-overlap { fill: url(#overlap) }
.miss-ground { fill: var(--miss) }
.miss-hatch { stroke: #8a6500; stroke-width: 1.2 }
.overlap-ground { fill: var(--overlap) }
.overlap-hatch { stroke: #d9c8ff; stroke-width: 0.7 }

.boom { fill: none; stroke: #1c2430; stroke-width: 1.6; stroke-linejoin: round }
.spray { stroke: #eefaff; stroke-width: 8; stroke-dasharray: 1.5 3.5 }
.granules { fill: none; stroke: white; stroke-width: 2.2; stroke-dasharray: 0 6; stroke-linecap: round }
.wheel { fill: #1b1a18 }
.body { fill: var(--paint); stroke: #0006; stroke-width: 0.6 }
.cab { fill: #f8f8f4; stroke: #0008; stroke-width: 0.6 }
