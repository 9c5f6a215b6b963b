.cook { display: flex; align-items: center; gap: .75rem; min-width: 10rem; padding-block: .3rem; --tub-width: 2.25rem }
.cook small { display: block; font-weight: 400 }
.cook .room { color: var(--primary-text); font-weight: 600 }
.counter { display: flex; flex-wrap: wrap-reverse; justify-content: end; align-items: center; gap: .25rem .75rem }
.stepper { display: flex; align-items: center }
.stepper output { width: 2.5rem; text-align: center; font-size: 1.15rem; font-weight: 700 }
.piles { display: flex; flex-wrap: wrap; gap: .35rem 1.25rem; margin: 0; padding: .5rem 0; --tub-width: 1.5rem }
.piles li { display: flex; align-items: center; gap: .4rem; margin: 0; text-align: start }
.traded { flex-basis: 100%; font-size: .9rem }
@media print { :global(tr):has(.piles) { break-inside: avoid } }

/* At this width the rows are cards. While counting, each figure is level with its label, and the three make one column. */
@media screen and (width <= 48rem) {
  :global(tr):has(.counter) > :global(td):has(.figure) {
    flex: 1 0 100%;
    display: flex;
    justify-content: space-between;
    align-items: center;
    gap: .25rem;
    padding-inline-end: max(0rem, 100% - 25rem);
  }
  :global(tr):has(.counter) > :global(td)::before { flex: none; width: auto; padding-block: 0 }
  :global(tr):has(.counter) .figure { flex: none; display: flex; justify-content: center; width: 8rem }
  .counter { flex-wrap: nowrap; column-gap: .25rem }
  .counter > button { min-width: 0; height: auto; white-space: normal }
}
