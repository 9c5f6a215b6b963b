.cook { display: flex; align-items: center; gap: .75rem; min-width: 10rem; padding-block: .3rem; --tub-width: 2.25rem }
.cook small { display: block; font-weight: 400 }
.counter { display: flex; flex-wrap: wrap-reverse; justify-content: end; align-items: center; gap: .25rem .75rem }
.stepper { display: flex; align-items: center }
.stepper output { width: 2.5rem; text-align: center; font-size: 1.15rem; font-weight: 700 }
.piles { display: flex; flex-wrap: wrap; gap: .35rem 1.25rem; margin: 0; padding: .5rem 0; --tub-width: 1.5rem }
.piles li { display: flex; align-items: center; gap: .4rem; margin: 0; text-align: start }
@media print { :global(tr):has(.piles) { break-inside: avoid } }
