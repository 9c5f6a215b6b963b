.allergens { display: grid; grid-template-columns: repeat(auto-fill, minmax(8.5rem, 1fr)); gap: .5rem; width: 100%; white-space: nowrap }
textarea { min-height: 3.5rem }
.lost-edit { display: flex; flex-wrap: wrap; gap: .75rem; align-items: center }
.lost-edit > div { flex: 1 1 18rem; display: grid; gap: .25rem }
.lost-edit p { margin: 0 }
