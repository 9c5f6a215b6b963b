.cook { display: flex; align-items: center; gap: .75rem; padding-block: .3rem; --tub-width: 2.25rem }
.cook small { display: block; font-weight: 400 }
.counter { display: flex; flex-wrap: wrap-reverse; justify-content: end; align-items: center; gap: .25rem .75rem }
.stepper { display: flex; align-items: center }
.stepper output { width: 2.5rem; text-align: center; font-size: 1.15rem; font-weight: 700 }
