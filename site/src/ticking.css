.tick {
  width: 100%;
  padding: .6rem .85rem;
  border-radius: var(--radius);
  background: var(--muted);
  font-weight: 600;
}
.tick:has(:checked) { background: var(--frost); color: var(--primary-text) }
.lapsed, .lapsed button { font-size: .875rem }
.room { max-width: none; gap: .35rem }
.room label { width: auto; margin: 0 }
.room input { width: 3.25rem }
.room :global(.field-error) { order: 1; flex-basis: 100% }
