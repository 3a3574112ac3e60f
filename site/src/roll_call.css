.delegation { display: grid; gap: .5rem 1.5rem; padding-block: .875rem; border-top: 1px solid var(--border) }
@media (width >= 40rem) {
  .delegation { grid-template-columns: 13rem minmax(0, 1fr) }
}
.employer { display: grid; gap: .25rem; align-content: start; justify-items: start }
h3 { margin: 0; font-size: 1rem }
ul { display: grid; gap: .625rem; margin: 0; padding: 0; list-style: none; align-content: start }
li { display: grid; grid-template-columns: auto minmax(0, 1fr) auto auto; gap: 0 .625rem; align-items: center; overflow-wrap: anywhere }
.choice { grid-column: 4; min-width: 4.5rem; justify-content: center }
q, .recusal { grid-column: 2 / -1; color: var(--muted-foreground); white-space: pre-wrap }
