.unit-flow { display: grid; grid-template-columns: auto minmax(0, 1fr); column-gap: 1rem; align-items: center; margin-inline: 0; direction: ltr }
.lane-name { grid-column: 1; color: var(--muted-foreground); font-size: .8125rem }
.lane { display: flex }
.ribbons, figcaption, .lane { grid-column: 2 }
figcaption { gap: 1.25rem; margin-block-start: .75rem; font-size: .8125rem }

/* A block has no padding or border of its own, which would make a narrow one wider than its ribbon. */
.block { flex: none; overflow: hidden; border-radius: .375rem; background: var(--secondary); color: var(--foreground); text-decoration: none; outline: 1px solid var(--input); outline-offset: -1px }
.block.missing { background: none; outline-style: dashed; color: var(--muted-foreground) }
.block.invoice { background: var(--selected); outline-color: var(--chart-1) }
.block.paid { background: var(--success-soft); outline-color: var(--success-mark) }
.block.invoice:hover, .block.invoice:focus-visible { outline-width: 3px; outline-offset: -3px }
.caption { display: grid; padding: .375rem .625rem; line-height: 1.3 }
.caption > * { overflow: hidden; text-overflow: ellipsis; white-space: nowrap }

.ribbons { position: relative }
.ribbons > small { position: absolute; top: 0; line-height: 3.5rem; text-align: center; white-space: nowrap; overflow: hidden; pointer-events: none }
svg { display: block; width: 100%; height: 3.5rem }
path { fill: var(--chart-1); fill-opacity: .3; stroke: var(--background); stroke-width: 3; vector-effect: non-scaling-stroke }
path.paid { fill: var(--success-mark) }
path:hover { fill-opacity: .55 }

@media (max-width: 40rem) {
  .unit-flow { column-gap: .25rem }
  .lane-name { writing-mode: vertical-rl; font-size: .6875rem }
}
