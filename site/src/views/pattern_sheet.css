@media screen {
  .pattern.long { max-height: 34rem }
}

.pattern :global(:is(th, td)) { height: auto; padding-block: 7px; text-align: start }

.passes, .switches, .to-close { font-weight: 700 }
.edge, .plain-pass { color: var(--muted-foreground); font-weight: 400 }
small, .switches { display: block }
.lacking { color: var(--bad) }

.drill-picture { display: block; width: 100%; height: 16px }
.sowing { stroke: var(--crop-light); stroke-width: 6; stroke-dasharray: 0.7 0.3 }
.off { fill: var(--foreground) }
.extra { fill: var(--card); fill-opacity: 0.6 }
.stuck { fill: var(--run-over) }

@media (max-width: 36rem) {
  .pattern :global(table) { min-width: 0 !important; table-layout: auto }
  .pattern :global(:is(th, td, col)) { width: auto !important; min-width: 0 !important }
  .pattern :global(:is(th, td, col):last-child) { display: none }
}
