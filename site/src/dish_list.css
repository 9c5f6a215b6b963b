.dish { display: flex; flex-direction: column; gap: .75rem; margin: 0 }
.dish > :global(:not(dialog)), h3, .byline { margin-block: 0 }
.dish.mine { background: var(--muted) }
.dish-name { display: flex; gap: .85rem; align-items: start }
.dish > p.contents { display: flex; flex-wrap: wrap; gap: .25rem .6rem; align-items: center; margin-top: auto; font-size: .875rem }
.dish:has(:global(:checked)) { border-color: var(--primary); box-shadow: 0 0 0 1px var(--primary) }
