.checks { display: grid; grid-template-columns: repeat(auto-fit, minmax(min(15rem, 100%), 1fr)); gap: .75rem; padding: 0; list-style: none }
.checks > li { --tone: var(--success); display: grid; grid-template-columns: auto 1fr; gap: .25rem .625rem; align-content: start; padding: 1rem; border: 1px solid var(--border); border-radius: var(--radius); background: var(--card) }
.checks > .failed { --tone: var(--warning); border-color: color-mix(in srgb, var(--warning-mark) 45%, transparent); background: var(--warning-soft) }
.checks :global(svg) { width: 1.25rem; height: 1.25rem; color: var(--tone) }
.checks p, .checks small { grid-column: 2; margin: 0 }
.checks small { color: var(--tone); font-weight: 600 }
