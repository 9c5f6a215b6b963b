.swap-header { display: grid; grid-template-columns: minmax(0, 1fr) auto; gap: .6rem; align-items: start }
.facts { grid-column: 1 / -1; display: grid; gap: .6rem }
.facts ul { display: flex; flex-wrap: wrap; gap: .25rem 1.5rem; margin: 0; padding: 0; color: var(--muted-foreground) }
.facts li { display: flex; align-items: center; gap: .4rem; margin: 0; overflow-wrap: anywhere }
.facts p { max-width: 48rem }
