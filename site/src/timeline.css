.timeline { display: grid; gap: .75rem; padding: 0; list-style: none }
li { display: grid; grid-template-columns: auto 1fr auto; gap: 0 .75rem; align-items: center }
p { margin: 0; overflow-wrap: anywhere }
q, small { color: var(--muted-foreground) }

@media (max-width: 40rem) {
  li { grid-template-columns: auto 1fr }
  small { grid-column: 2 }
}
