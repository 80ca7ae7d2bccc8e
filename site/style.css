@import "stet/look";

/* Ledger ink on warm paper. Green, amber and red are kept for what matches and what doesn't. */
@palette { color: #27548a; gray: warm }

.lobby { padding-block-start: 10vh; max-width: 28rem }
.lobby > .brand { display: flex; gap: .5rem; align-items: center; justify-content: center; font-size: 1.5rem; font-weight: 650; color: var(--primary-text) }
.short-form { max-width: 28rem }

.sign-in { width: 100%; max-width: 24rem; margin-inline: auto }
.signed-out { visibility: hidden }
.sign-in-again { width: 26rem; border: 0; background: none; box-shadow: none }
.sign-in-again[open] { display: grid; gap: 1rem }
.sign-in-again > .row { order: -1 }
.sign-in-again::backdrop { background: var(--background) }
fieldset[name=code] { display: contents }

.two-lines { display: grid; justify-items: inherit; line-height: 1.35 }
.two-lines > small, .account small { color: var(--muted-foreground); font-weight: 400 }
.account { height: auto; padding: .375rem; text-align: start; white-space: normal }
.account small { display: block }
.stats { margin-block-end: 1.75rem }
.row-link { font-weight: 600 }
.badges { display: flex; flex-wrap: wrap; gap: .25rem }
/* These quote people's reasons, which may have a long link in them. */
.alert, dialog p, .reason { white-space: pre-line; overflow-wrap: anywhere }
/* A question opens with the focus on a button, and would scroll to its end if that were out of sight. */
dialog.confirm { padding-block-end: 0; container-type: scroll-state }
.confirm-buttons { position: sticky; inset-block-end: 0; margin: 0; padding-block: .5rem 1.5rem; background: inherit }
@container scroll-state(scrollable: bottom) { .confirm-buttons { box-shadow: 0 -.5rem .5rem -.5rem color-mix(in srgb, var(--muted-foreground), transparent) } }
.form-dialog { width: 34rem }
.form-dialog > hgroup { margin-block-end: 1.25rem }
.side-by-side { display: grid; grid-auto-flow: column; grid-auto-columns: minmax(0, 1fr); gap: .75rem; align-items: start }
.conversion { display: flex; justify-content: space-between; gap: 1rem; padding: .625rem .75rem; border-radius: var(--radius); background: var(--secondary) }
.two-lines > .waited-for { color: var(--warning); font-weight: 600 }
.two-lines > .late { color: var(--destructive) }

.units-bar { display: inline-grid; gap: .25rem; min-width: 7rem; font-variant-numeric: tabular-nums }
.track { height: .3rem; border-radius: 1rem; background: var(--accent); overflow: hidden }
.track > span { display: block; height: 100%; background: var(--chart-1) }
.track.full > span { background: var(--success-mark) }
