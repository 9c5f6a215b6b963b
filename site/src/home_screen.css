.swap-card { display: flex; gap: 1rem; height: 100%; color: inherit; text-decoration: none }
.swap-card:hover { border-color: var(--primary) }
.swap-card > div { display: grid; justify-items: start; align-content: start }
.swap-card p { margin: 0 }
.swap-card .row { margin-top: .5rem }

.calendar-leaf {
  flex: none;
  align-self: start;
  display: grid;
  width: 3.5rem;
  overflow: hidden;
  border-radius: .6rem;
  background: var(--frost);
  text-align: center;
}
.calendar-leaf small { background: var(--primary); color: var(--primary-foreground); text-transform: uppercase }
.calendar-leaf b { font: 700 1.6rem/1.6 var(--font-heading) }
.past .calendar-leaf { filter: grayscale(1) }
