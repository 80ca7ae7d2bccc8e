.unit-flow { display: grid; grid-template-columns: auto minmax(0, 1fr); column-gap: 1rem; align-items: center; margin-inline: 0; direction: ltr }
.lane-name { grid-column: 1; color: var(--muted-foreground); font-size: .8125rem }
.lane { display: flex }
.ribbons, figcaption, .lane, .callouts { grid-column: 2 }
figcaption { gap: 1.25rem; margin-block-start: .75rem; font-size: .8125rem }

/* A block has no padding or border of its own, which would make a narrow one wider than its ribbon. */
.block, .swatch { flex: none; overflow: hidden; border-radius: .375rem; background: var(--secondary); color: var(--foreground); text-decoration: none; outline: 1px solid var(--input); outline-offset: -1px }
.missing { background: none; outline-style: dashed; color: var(--muted-foreground) }
.invoice { background: var(--selected); outline-color: var(--chart-1) }
.paid:not(path) { background: var(--success-soft); outline-color: var(--success-mark) }
.block.invoice:hover, .block.invoice:focus-visible { outline-width: 3px; outline-offset: -3px }
.caption { display: grid; padding: .375rem .625rem; line-height: 1.3 }
.caption > * { overflow: hidden; text-overflow: ellipsis; white-space: nowrap }

/* --spare is what's left of a part's width after its caption. Multiplying it makes a switch, so a
   caption shows in its block or as a callout, and is never cut down to a letter. */
.lane, .callouts, .ribbons { container-type: inline-size }
.caption, .callout, .ribbons > small { --spare: calc(var(--share) * 1cqw - var(--letters) * .6rem - 1.25rem) }
.caption > *, .ribbons > small { max-width: calc(var(--spare) * 10000) }
.callouts { display: flex; flex-wrap: wrap; max-height: 7rem; overflow-y: auto }
.callout { display: flex; flex: var(--share) 1 0; gap: .4em; align-items: center; justify-content: center; box-sizing: border-box; min-width: fit-content; padding: .25em .4em; font-size: clamp(0px, var(--spare) * -10000, .8125rem) }
.callout > strong { overflow-wrap: anywhere }
.swatch { width: .9em; height: .9em; border-radius: .2em; outline-width: min(1px, 1em) }

.ribbons { position: relative }
.ribbons > small { position: absolute; top: 0; line-height: 3.5rem; text-align: center; white-space: nowrap; overflow: hidden; pointer-events: none }
svg { display: block; width: 100%; height: 3.5rem }
path { fill: var(--chart-1); fill-opacity: .3; stroke: var(--background); stroke-width: 3; vector-effect: non-scaling-stroke }
path.paid { fill: var(--success-mark) }
path:hover { fill-opacity: .55 }

@media (max-width: 40rem) {
  .unit-flow { column-gap: .25rem }
  .lane-name { writing-mode: vertical-rl; font-size: .6875rem }
}
