@import "stet/look";

/* Freezer blue for the frame, on warm kitchen grays. The food brings the rest of the color. */
@palette { color: #1d6a96; gray: warm }

:root {
  --radius: 12px;
  --spacing: 4.5px;
  --font-size: 1rem;
  --font-heading: "Iowan Old Style", Charter, "Bitstream Charter", Georgia, serif;
  --frost: light-dark(#e9f4fa, #16262f);
}

h1 { font-size: clamp(1.75rem, 4vw, 2.4rem) }
h2 { font-size: 1.5rem }
h3 { font-size: 1.25rem }
h2, h3 { font-family: var(--font-heading) }
h1, h2, h3, p, .typed { overflow-wrap: anywhere }
.typed { white-space: pre-line }
.brand { font-family: var(--font-heading); font-size: 1.15rem }
.own-name { max-width: 14rem; overflow: hidden; text-overflow: ellipsis }
form.card, dialog.roomy form { max-width: none }
dialog.roomy { width: 38rem }
.pair { display: grid; grid-template-columns: repeat(2, minmax(0, 1fr)); gap: 1rem; align-items: start }

.pane { --gap: 1.5rem }
.heading { display: flex; flex-wrap: wrap; gap: .75rem 1.5rem; align-items: center }
.heading > hgroup { flex: 1 1 18rem }
.frosted { padding: 1.25rem; border-radius: var(--radius); background: var(--frost) }
.tub { flex: none; width: var(--tub-width, 3rem); height: auto }

.tiles {
  display: grid;
  grid-template-columns: repeat(auto-fill, minmax(min(19rem, 100%), 1fr));
  gap: 1rem;
  padding: 0;
  list-style: none;
}

@media (width < 28rem) { [role=tab] { font-size: .9rem } }
@media print { .screen-only { display: none !important } }

/* Signing in */
.sign-in { width: 100%; max-width: 24rem; margin-inline: auto }
.signed-out { visibility: hidden }
.sign-in-again { width: 26rem; border: 0; background: none; box-shadow: none }
.sign-in-again[open] { display: grid; gap: 1rem }
.sign-in-again > .row { order: -1 }
.sign-in-again::backdrop { background: var(--background) }
fieldset[name=code] { display: contents }
