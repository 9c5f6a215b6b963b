.tick {
  width: 100%;
  padding: .6rem .85rem;
  border-radius: var(--radius);
  background: var(--muted);
  font-weight: 600;
}
.tick:has(:checked) { background: var(--frost); color: var(--primary-text) }
.lapsed, .lapsed button { font-size: .875rem }
.room { max-width: none; display: flex; flex-flow: row wrap; gap: .35rem .55rem; align-items: center }
.room label { width: auto; margin: 0 }
.room input { width: 3.25rem }
.room > #about-room { order: 2; flex-basis: 100% }

.unsaved { display: flex; align-items: center; min-width: 5.5em; font-size: .875rem }
.room :global(:is(.field-error, .form-error)) {
  order: 1;
  flex: 1 1 14rem;
  margin: 0;
  padding: 0;
  border: 0;
  background: none;
  font-size: .875rem;
  line-height: 1.25;
}

/* A press on a tick also leaves the field, which changes what's said above the tick. If that moved
   it before the mouse was released, the press would miss. So there's always space for those words. */
@media (hover: hover) {
  .unsaved { min-height: 2.25rem }
  .tick-summary { min-height: 2lh }
}
@media (hover: hover) and (width < 28rem) { .tick-summary { min-height: 3lh } }
