textarea { min-height: 3.5rem }
.lost-edit { display: flex; flex-wrap: wrap; gap: .75rem; align-items: center }
.lost-edit > div { flex: 1 1 18rem; display: grid; gap: .25rem }
.lost-edit p { margin: 0 }
