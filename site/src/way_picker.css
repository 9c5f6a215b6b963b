.ways { display: grid; grid-template-columns: repeat(auto-fit, minmax(min(15rem, 100%), 1fr)); gap: .75rem; margin: 0; padding: 0; border: 0 }
.way { display: grid; grid-template-columns: auto minmax(0, 1fr); align-content: start; align-items: center; gap: .25rem .6rem; width: auto; margin: 0; padding: .85rem 1.1rem; font-weight: 400 }
.way:has(:checked) { border-color: var(--primary); background: var(--frost) }
.way > b, .about { grid-column: 2 }
.about { display: grid; gap: .15rem }
.figures { font-weight: 600 }
