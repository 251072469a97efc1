@media screen {
  .pattern { max-height: 34rem }
}

.pattern :global(:is(th, td)) { text-align: start }
.pattern :global(.picture) { width: 45% }

.passes, .to-close { font-weight: 700 }
.edge, .plain-pass { color: var(--muted-foreground); font-weight: 400 }
.lacking { display: block; color: var(--bad) }

.drill-picture { display: block; width: 100%; height: 16px }
.sowing { stroke: var(--crop-light); stroke-width: 6; stroke-dasharray: 0.7 0.3 }
.off { fill: var(--foreground) }
.stuck { fill: var(--run-over) }

@media (max-width: 36rem) {
  .pattern :global(:is(th, td):last-child) { display: none }
}
