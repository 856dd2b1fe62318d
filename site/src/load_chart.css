select { width: auto; max-width: 100% }

/* Names, bars and figures. The stretches share these columns, so that every bar has the same scale. */
.chart { display: grid; grid-template-columns: fit-content(42%) 1fr max-content; grid-auto-rows: minmax(1.5rem, auto) }

/* The track runs down between the names and the bars, with a ring at each stop. */
.stop { grid-column: 1; position: relative; display: grid; align-content: center; padding-inline-end: 1.25rem; text-align: end; line-height: 1.25; overflow-wrap: anywhere }
.stop strong { font-weight: 600 }
.stop::after {
  content: ""; position: absolute; z-index: 1; box-sizing: border-box;
  top: calc(50% - 7px); inset-inline-end: -9px; width: 14px; height: 14px;
  border: 3px solid var(--foreground); border-radius: 50%; background: var(--card);
}
.stretch { grid-column: 2 / span 2; position: relative; display: grid; grid-template-columns: subgrid; border-inline-start: 4px solid var(--foreground) }
small { color: var(--muted-foreground); font-size: .78rem }

.bars { position: relative; display: flex; align-items: center }
.bars > span { flex: none; height: 1.75rem; transition: width .3s }
.figure { display: grid; align-content: center; padding-inline-start: .5rem; text-align: end; line-height: 1.15; white-space: nowrap; font-variant-numeric: tabular-nums }
.figure .sure { color: inherit; font-weight: 600 }
.chart:not(.following) .peak .figure :is(strong, .sure) { color: var(--crowded-text) }

.load, .followed, .swatch { background: var(--chart-1); print-color-adjust: exact }
.peak .load, .swatch.peak { background: var(--crowded) }
.following .stretch .load, .swatch.others { background: var(--accent) }
/* Riders who are surely aboard have the bar's own color, and are striped since they're unallocated. */
.surely { --stripe: var(--chart-1); background: repeating-linear-gradient(135deg, var(--stripe) 0 4px, color-mix(in srgb, var(--stripe) 55%, transparent) 4px 6px); print-color-adjust: exact }
.peak .surely { --stripe: var(--crowded) }
.following .stretch .surely { --stripe: var(--accent) }
.unallocated { background: repeating-linear-gradient(135deg, var(--input) 0 1.5px, transparent 1.5px 5px); print-color-adjust: exact }
.bars > .seats { position: absolute; top: 0; height: 100%; border-inline-start: 2px dashed var(--foreground); opacity: .6 }

.legend { display: flex; flex-wrap: wrap; gap: .25rem 1.25rem; margin: 0; padding: 0; list-style: none; font-size: .85rem; color: var(--muted-foreground) }
.legend li { display: flex; align-items: center; gap: .4rem; margin: 0 }
.swatch { width: .9rem; height: .9rem; border-radius: 2px }
.swatch.seats { width: 0; border-radius: 0; background: none; border-inline-start: 2px dashed var(--foreground) }

@media (prefers-reduced-motion: reduce) { .bars > span { transition: none } }
