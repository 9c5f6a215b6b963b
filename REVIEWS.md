# Reviews

## 2027-01-08, of 0c574d0
One small bug, on the page. No deal was wrong, and nothing that had been saved was lost.

### Bugs
**1. The host's deal throws away an allergen that a cook is in the middle of adding, and says nothing.**
- **Input.** Hal has closed the list. Ann opens the swap from "Your swaps", presses "Add an allergen" on her Chili, and checks peanuts. Before she presses Add, Hal presses "Deal the boxes".
- **Right answer.** Her form stays open with peanuts checked, or at least she's told that nothing was added. NOTES.md lets her add an allergen "before or after the deal", so the deal is no reason to stop her. The form does stay if the page's address ends in `?show=dishes`.
- **What it did.** Her screen jumped to "Your box", and the form vanished with no message. It was blank when she opened it again. The Chili was dealt as "No allergens listed", and nobody was warned. Seen in a scene, and in Chromium against the built server.
- If she has got as far as "Add peanuts to Chili?", that vanishes too and nothing is saved, though a notice then says that the page changed before she could answer. If she has pressed "Add for good", it's saved.

### For the owner to decide
README.md or NOTES.md allows each of these, but each could hurt someone.
1. **Someone who takes a spare isn't warned of a late allergen.** Bo, who didn't tick the Stew, takes one from the spare table. Di then adds peanuts. Neither his card in "Your swaps" nor his packing list says so. He'd have to open the spare table or the dishes. Should everyone be warned when the dish has spares?
2. **A cook is still dealt a dish after it gains an allergen, even before the deal.** Bo adds peanuts to the Dal after closing. Di is warned but can't untick it, and her whole box is 3 Dal.
3. **A label can read "Vegan · Contains peanuts and fish".** Someone who goes by the first word is misled.
4. **Another cook can sometimes tell a number exactly,** though the page says "Only you and the host see this number". Two cooks bring 6 each, and Di has room for 2. Ann sees 4 of her own dish spare, which can only mean that. In swaps of 8 to 30 with one number and every dish ticked, the spares added up to just what that cook had given up, though it wasn't plain which cook. Should the page say so, as it does of ticks?
5. **A number that's typed but not saved looks much like one that is.** Di types 2, ticks a dish, which saves by itself, and leaves the page. Nothing stops her, she has no number, and once the list is closed she can't give one.
6. **An edit that nobody can see can empty a box.** Bo saves "Dal" as "Dal " with a space, and Hal closes. Di had ticked only that, so she brings 6 and gets nothing, and is told that "there was nothing to deal that you'd ticked". Bo's form and Hal's forecast do warn them.
7. **A swap whose host has gone is stuck.** With Hal disabled after closing, neither a cook nor an admin could run it, and a cook couldn't leave. The owner has settled this one before.

### What was tried
- **Deals.** 1,000 random swaps of 2 to 7 cooks through the built server, with numbers and corrected counts, each dealt all three ways. The forecasts, trial deals, boxes, spares and figures all matched a separate model of NOTES.md's rules that tries every trade (874 trades in all).
- **Size.** 30 cooks with 99 portions each, ticked in chains and ladders to need long trades. Forecasts took under 0.1 s, and dealing under 0.3 s.
- **Callers.** A stranger and a cook on the six queries, eight joins and eight deals at once, two devices editing one dish, and a kill and restart with a deal, a check mark and a late allergen.
- **Odd input.** Numbers such as 0, 2.5, "02" and "２", titles with markup, line breaks and control characters, and days from year 1 to past 9999.
- **The page.** Lost, late and repeated requests, working offline, double clicks, reloads and Back, a number changed on another device, closing and dealing while a form is open, a deal taken back after packing, and a 320-pixel phone. Nothing was printed on paper.

## 2027-01-08, a second review, of 0862115
The code is the same as above, and this looked where that review didn't. One small bug, which is like the one above but in another form. No deal was wrong, and nothing that had been saved was lost.

### Bugs
**1. Closing the list throws away an allergen that a cook has just checked in "Edit your dish", and says nothing of it.**
- **Input.** The list is open. Ann presses "Edit your dish" on her Chili, and checks peanuts. Before she presses Save, Hal closes the list.
- **Right answer.** The edit can't be saved, but she's told that it wasn't, so that she goes on to "Add an allergen". Had she typed in "What's in it", she'd have been told "your text may not have been saved", so the edit that matters most is the one that gets no notice.
- **What it did.** Her form vanished with no notice. The screen changed to "The list is closed", and her card says "No allergens listed". When she had both typed and checked peanuts, the notice quoted the text and left out the peanuts. Seen in Chromium against the built server.
- It's small: she hadn't pressed Save, and the new screen does say that a cook can add an allergen. Unlike the bug above, it doesn't come from a jump to another tab.

### For the owner to decide
Nothing rules these out, but each could hurt someone.
1. **Only nine allergens can be named, and a label says "No allergens listed" of any other.** Ann gives her ingredients as "beans, mustard, celery". Her labels and Bo's packing list say "No allergens listed", and neither has the ingredients. Had she found the mustard after closing, she'd have had no way to say so. Should there be more, or an "other"?
2. **Deleting a swap deletes its allergen warnings, though the food is still in freezers.** Di adds peanuts to the Stew after the deal, and Hal deletes the swap before Ann has looked. Ann was dealt 4 Stew, and is never warned. Hal's question doesn't mention the warning, and a host with 200 swaps is told to delete one.
3. **A cook who has packed isn't told that their box was dealt again.** Ann checks off 2 Pie and 3 Stew, and closes the page. Hal takes the deal back, marks Cy absent and deals. His question doesn't say that anyone has packed. Ann's list now has 1 Dal and 4 Stew, with "0 of 5 packed" and no word of a change.

### What was tried
- **Accounts.** Joining from a swap's link with a mistyped address and a reload, joining with an address that's taken or invited, staff acting on an admin's invitation, and a reset link used twice. A shared browser after a sign-out, and after a session ended. A cook disabled, and one removed, with the page open.
- **A party.** 30 phone-sized tabs and the host's, in Chromium from one address, through counting, dealing, packing at once and a late allergen. Each got its list, and the 29 who had ticked the dish were warned.
- **Forms.** The dish form kept its allergens through a reload, Back and a closed tab. Also ticks and typing before the page's script had come, a link replaced under the form, a cook removed from a sorted table as another left, and random presses by three people.
- **Print and dates.** PDFs of 24 labels, a packing list and the host's table from dark mode, and of the table for 30 cooks. Five time zones and languages. Nothing was printed on paper.
- **Running it.** An upgrade from the first release with swaps at each stage and old tabs open, and going back to it. Two servers on one folder, a missing disk, and data files cut short. Each kept the data or didn't start.
- **Not tried.** `stet deploy docker` and out/backup, and the last check of `stet release --verify`, which need tools that the reviewer's machine lacks. The release passed apart from that check.
