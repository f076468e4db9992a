path { stroke-linecap: round; stroke-linejoin: round }

.chart { display: block; width: 100%; max-height: calc(100dvh - 9rem) }
.edge { stroke: var(--ink); stroke-width: 7 }
.region { stroke: #2c223055; stroke-width: 2 }
.clean { fill: var(--clean) }
.partly { fill: var(--partly) }
.untouched { fill: var(--untouched) }
.horn { fill: var(--paper); stroke: var(--ink); stroke-width: 4 }
.feature { fill: none; stroke: var(--ink); stroke-width: 4 }
.footprints { stroke: var(--ink); stroke-width: 5.5; opacity: 0.38 }
.picked { fill: none; stroke: #1d5c2e; stroke-width: 5 }
.missed { fill: #c4200c; stroke: #6b1005; stroke-width: 2.5 }

.label {
  fill: var(--ink);
  font: 700 22px var(--font-sans);
  text-anchor: middle;
}

.name { font: italic 600 22px var(--font-heading) }
.leader { fill: var(--paper); stroke: var(--ink); stroke-width: 2 }

/* On a narrow screen, this keeps the zoom buttons off the labels. */
@media (max-width: 760px) { .chart { box-sizing: content-box; padding-bottom: 1.75rem } }
