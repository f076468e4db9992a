path { stroke-linecap: round; stroke-linejoin: round }

.chart { display: block; width: 100%; max-height: max(100dvh - 9rem, 13.5rem) }
.edge { stroke: var(--ink); stroke-width: 7 }
.region { stroke: #2c223055; stroke-width: 2 }
.clean { fill: var(--clean); background: var(--clean) }
.partly { fill: var(--partly); background: var(--partly) }
.untouched { fill: var(--untouched); background: var(--untouched) }
.crust { fill: url(#cracks); stroke: #7a4a1c; stroke-width: 7 }
.cracks { fill: none; stroke: #8f5f2c; stroke-width: 3.5 }
.horn { fill: var(--paper); stroke: var(--ink); stroke-width: 4 }
.feature { fill: none; stroke: var(--ink); stroke-width: 4 }
.footprints { stroke: var(--ink); stroke-width: 5.5; opacity: 0.38 }
.halo { fill: none; stroke: var(--paper); stroke-width: 10 }
.picked { fill: none; stroke: #1d5c2e; stroke-width: 5 }
.missed { fill: #c4200c; stroke: #6b1005; stroke-width: 2.5 }

.label {
  fill: var(--ink);
  font: 700 22px var(--font-sans);
  text-anchor: middle;
}

.label .name { font: italic 600 22px var(--font-heading) }
.letter { font: 700 46px var(--font-heading) }
.leader { fill: var(--paper); stroke: var(--ink); stroke-width: 2 }

.spots {
  columns: 6.5rem;
  column-gap: 0.6rem;
  margin: 0.25rem 0 0;
  padding: 0;
  list-style: none;
  color: var(--ink);
  font-size: 0.82rem;
  line-height: 1.1rem;
  white-space: nowrap;
}

.spots li {
  display: flex;
  flex-wrap: wrap;
  gap: 0 0.25rem;
  margin: 0;
  padding-block: 1px;
  break-inside: avoid;
}

.spots b { width: 1rem; border-radius: 4px; font-family: var(--font-heading); text-align: center }
.spots .count { font-weight: 700 }

.letter, .spots { display: none }

/* In these windows, the names on the map would be too small to read. */
@media (max-width: 75rem), (max-height: 34rem) {
  .label :is(.name, .count) { display: none }
  .letter, .spots { display: block }
}

/* On a narrow map, this keeps the zoom buttons off the labels. */
@container (max-width: 24.5rem) { .chart { box-sizing: content-box; padding-bottom: 2.5rem } }
