.gap { display: grid; gap: 1rem }
.gap > header { display: flex; flex-wrap: wrap; justify-content: space-between; align-items: start; gap: .75rem; margin: 0; overflow-wrap: anywhere }
.gap > header a, .gap > header span { display: inline-block }
.gap h2, .gap p { margin: 0; max-width: none }
.comparison { display: grid; grid-template-columns: repeat(auto-fit, minmax(11rem, 1fr)); gap: .5rem; margin: 0 }
.comparison > div { padding: .625rem .875rem; border-radius: var(--radius); background: var(--muted) }
.comparison dt, .comparison dd { margin: 0; color: var(--muted-foreground); font-size: .8125rem }
.comparison dt + dd { color: var(--tone, var(--foreground)); font-size: 1.125rem; font-weight: 650 }
.comparison > .dearer { --tone: var(--destructive); background: var(--destructive-soft) }
.comparison > .cheaper { --tone: var(--primary-text); background: var(--selected) }
