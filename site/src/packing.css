.packing { display: flex; flex-wrap: wrap; gap: 1.5rem; align-items: start }
.piles { flex: 3 1 24rem; display: grid; gap: .6rem; margin: 0; padding: 0; list-style: none }
.piles li { margin: 0; break-inside: avoid }

.pile { display: flex; align-items: center; gap: 1rem; width: 100%; margin: 0; padding: .85rem 1.1rem; font-weight: 400 }
.pile input { flex: none; width: 1.6rem; height: 1.6rem }
.pile:has(:checked) { background: var(--frost) }
.pile-text { flex: 1; display: grid; gap: .1rem }
.pile-text b { font: 700 1.2rem/1.3 var(--font-heading) }
.reheating { font-size: .9rem }

.box { flex: 1 1 17rem; display: grid; gap: .75rem; margin: 0; text-align: center }
.box progress { width: 100% }
.tubs {
  --tub-width: 100%;
  display: grid;
  grid-template-columns: repeat(auto-fill, minmax(3.4rem, 1fr));
  gap: .7rem;
  padding: 1rem;
  border: 4px solid var(--primary);
  border-top: 0;
  border-radius: 0 0 1rem 1rem;
}
.gap { aspect-ratio: 48 / 42; border: 2px dashed var(--input); border-radius: .25rem .25rem .9rem .9rem; opacity: .5 }
