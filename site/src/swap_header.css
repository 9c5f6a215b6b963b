.swap-header { display: grid; grid-template-columns: minmax(0, 1fr) auto; gap: .6rem; align-items: start }
.facts { grid-column: 1 / -1; display: grid; gap: .6rem }
.facts ul { display: flex; flex-wrap: wrap; gap: .25rem 1.5rem; margin: 0; padding: 0; color: var(--muted-foreground) }
.facts li { display: flex; align-items: center; gap: .4rem; margin: 0; overflow-wrap: anywhere }
.facts p { max-width: 48rem }

.stages { grid-column: 1 / -1; display: flex; gap: .35rem; max-width: 26rem; margin: .6rem 0 0; padding: 0; list-style: none }
.stages li { flex: 1; margin: 0; font-size: .85rem; color: var(--muted-foreground) }
.stages li::before { content: ""; display: block; height: 5px; margin-bottom: .3rem; border-radius: 3px; background: var(--border) }
.stages .reached::before { background: var(--primary) }
.stages [aria-current] { color: var(--primary-text); font-weight: 700 }
