# Reviews

## 2027-01-08, of 0c574d0
One small bug, on the page. No deal was wrong, and nothing that had been saved was lost.

### Bugs
**1. The host's deal throws away an allergen that a cook is in the middle of adding, and says nothing.**
- **Input.** Hal has closed the list. Ann opens the swap from "Your swaps", presses "Add an allergen" on her Chili, and checks peanuts. Before she presses Add, Hal presses "Deal the boxes".
- **Right answer.** Her form stays open with peanuts checked, or at least she's told that nothing was added. NOTES.md lets her add an allergen "before or after the deal", so the deal is no reason to stop her. The form does stay if the page's address ends in `?show=dishes`.
- **What it did.** Her screen jumped to "Your box", and the form vanished with no message. It was blank when she opened it again. The Chili was dealt as "No allergens listed", and nobody was warned. Seen in a scene, and in Chromium against the built server.
- If she has got as far as "Add peanuts to Chili?", that vanishes too and nothing is saved, though a notice then says that the page changed before she could answer. If she has pressed "Add for good", it's saved.

### For the owner to decide
README.md or NOTES.md allows each of these, but each could hurt someone.
1. **Someone who takes a spare isn't warned of a late allergen.** Bo, who didn't tick the Stew, takes one from the spare table. Di then adds peanuts. Neither his card in "Your swaps" nor his packing list says so. He'd have to open the spare table or the dishes. Should everyone be warned when the dish has spares?
2. **A cook is still dealt a dish after it gains an allergen, even before the deal.** Bo adds peanuts to the Dal after closing. Di is warned but can't untick it, and her whole box is 3 Dal.
3. **A label can read "Vegan · Contains peanuts and fish".** Someone who goes by the first word is misled.
4. **Another cook can sometimes tell a number exactly,** though the page says "Only you and the host see this number". Two cooks bring 6 each, and Di has room for 2. Ann sees 4 of her own dish spare, which can only mean that. In swaps of 8 to 30 with one number and every dish ticked, the spares added up to just what that cook had given up, though it wasn't plain which cook. Should the page say so, as it does of ticks?
5. **A number that's typed but not saved looks much like one that is.** Di types 2, ticks a dish, which saves by itself, and leaves the page. Nothing stops her, she has no number, and once the list is closed she can't give one.
6. **An edit that nobody can see can empty a box.** Bo saves "Dal" as "Dal " with a space, and Hal closes. Di had ticked only that, so she brings 6 and gets nothing, and is told that "there was nothing to deal that you'd ticked". Bo's form and Hal's forecast do warn them.
7. **A swap whose host has gone is stuck.** With Hal disabled after closing, neither a cook nor an admin could run it, and a cook couldn't leave. The owner has settled this one before.

### What was tried
- **Deals.** 1,000 random swaps of 2 to 7 cooks through the built server, with numbers and corrected counts, each dealt all three ways. The forecasts, trial deals, boxes, spares and figures all matched a separate model of NOTES.md's rules that tries every trade (874 trades in all).
- **Size.** 30 cooks with 99 portions each, ticked in chains and ladders to need long trades. Forecasts took under 0.1 s, and dealing under 0.3 s.
- **Callers.** A stranger and a cook on the six queries, eight joins and eight deals at once, two devices editing one dish, and a kill and restart with a deal, a check mark and a late allergen.
- **Odd input.** Numbers such as 0, 2.5, "02" and "２", titles with markup, line breaks and control characters, and days from year 1 to past 9999.
- **The page.** Lost, late and repeated requests, working offline, double clicks, reloads and Back, a number changed on another device, closing and dealing while a form is open, a deal taken back after packing, and a 320-pixel phone. Nothing was printed on paper.
