# Notes

## Open questions
None.

## Rules that always hold
A cook's *number* is how many portions they've said that they have room for. The *size* of their box is what they brought, or their number if that's less. A box with fewer portions than its size is *short*.

### The deal
- Nobody is dealt their own dish, a dish that they didn't tick as it was described at closing, or more portions than the size of their box.
- Every portion is in exactly one box or on the spare table, and nobody goes home short while a dish that they ticked is spare.
- At each turn of the rounds, a cook gets a dish that they have the fewest of so far, out of those that they ticked and that haven't run out.
- Trading leaves no box smaller than the rounds did. With Fullest boxes, no deal within the first rule could put more portions in boxes. With Varied boxes, a box that the rounds filled never has more of a dish than half its size, rounded up, or what the rounds gave it, if that's more.
- The same ticks, counts, numbers and way always give the same boxes.
- A deal is never altered, and people see exactly the one that's saved. It can only be taken back, which clears its check marks. The way doesn't change while there's a deal, or when one is taken back.

### The list
- Nobody starts a swap while they host 200, counting past ones, so they have to delete one first. There's no limit on how many they cook for.
- Nobody joins without the swap's current link, or once it has 30 cooks. Each cook has one dish, and they stay in the order that they joined.
- Once the host closes the list, it stays closed, and nobody joins, leaves, or changes a tick or a number.
- Only a cook enters or changes their own dish, ticks and number, or checks things off their packing list. Not even the host can.
- Only the host changes a swap's details or its link, removes another cook, closes the list, corrects a count, picks the way, deals, takes a deal back or deletes the swap.
- A cook's number is a whole number from 1 up to the portions that they promise. On their screen, it's either saved or marked "Not saved".

### Allergens
- After closing, a dish changes only by gaining allergens from its own cook. Those allergens, and no others, are *late*, and they stay so.
- Everyone in the swap, and nobody else, is warned of every late allergen. Wherever a dish's allergens are shown, they include the late ones.
- A late allergen moves no portion, clears no check mark and changes no later deal. Adding it shows its cook nothing new about who ticked the dish or was dealt it.
- Closing, dealing or taking a deal back never silently drops an allergen that a cook has checked.

### Who sees what
| Who | Sees | Does |
|-|-|-|
| A visitor | The sign-in screen | Creates an account |
| Anyone signed in | The swaps that they host or cook for, and no others | Hosts a swap |
| Anyone signed in who has an open swap's link | Its details, its host's name and the names of its dishes | Joins it, by entering a dish |
| A cook | Every dish with its cook and count, the spare table, the way that was used, and their own ticks, number and box, with what it gained and exchanged, but nobody else's | Changes their dish, ticks, says what they have room for, leaves, adds allergens after closing, and checks off their packing list |
| The host | All that, the link, how many ticks each cook has given and got, each cook's number, a forecast for each way, a trial deal and every box | Runs the swap, and may cook for it too |
| The site's staff and admins | The list of accounts, but no more of any swap than anyone else | Invite and disable accounts. Admins give roles |

Nobody sees more than this, so a cook never sees the forecasts or learns whom they traded with.

## Other rules that a user would notice

### Before the deal
- Allergens are offered and shown in the order that README.md lists them.
- While the list is open, a dish loses its ticks if its name, ingredients, diet or allergens change, even to mend a typo. New portions, reheating notes or a new number keep them.
- The host may work out a cook's ticks from the trial deals and the counts of ticks, and the page tells cooks so.
- Removing a cook replaces the link, so that they can't come back by it. A cook who leaves by themselves can.
- A swap can't be set for a day that has passed everywhere on Earth. Nothing else depends on its date.
- Closing takes two cooks, and the host is first warned of any box that would be short by the chosen way.
- Counts only change between closing and dealing. A cook who didn't come is counted as 0, and gets nothing.
- A count, a closing, a deal or its taking back is refused if the host's screen was out of date. That includes showing another way or another number, even if the boxes would be the same.
- A control that's about one dish or cook among several has the dish's number in its spoken name, as in "We'd eat Chili from Bob (dish 2)".

### A cook's number
- Cooks start with no number, even if they leave and come back, and the app never changes one. So an edit that lowers their portions below it is refused, and a count below it only makes their box smaller.
- Save, Enter or leaving the field saves or clears a number. If another device has changed it meanwhile, the cook is asked which to keep. The browser's Back, a reload and closing the tab don't save it.
- Every deal, forecast, warning and picture goes by the size of the box, but the whole batch is still dealt out and labeled. The packing list gives the number even if the box is empty, and the host's table does at every stage.

### Late allergens
- A cook confirms a late allergen first, since it can't be taken off. The form and its question stay open through a deal or its taking back, and afterwards the cook is shown the dishes. Adding one that's listed changes nothing, and the diet stays, so a label can read "Vegan · Contains fish".
- The warning stays at the top of the swap, in print too, and the swap's card in "Your swaps" says "Allergen added". The dish's card, the packing lists and the spare table say which allergens are late. Its cook is told to mend their labels and to tell the group, since no mail is sent.
- If the list closes on a changed "Edit your dish" form, a notice says that the edit wasn't saved. It names each checked allergen for as long as the dish lacks it, and points to "Add an allergen". It stays until the cook dismisses it, reloads or leaves the swap's screen. An unchanged form just closes.

### Rounds and trades
- Cooks take turns in the order that they joined, and each round starts one cook further on. Of dishes that they have equally few of, a cook gets the one with the most portions left, and then the next after their own on the list.
- In a trade, a short cook takes a portion that they ticked from a helper's box. The helper gets a different dish that they ticked, from the spare table or from a further helper, and so on until the last gets a spare. A helper may be short too.
- Trades are made one at a time, until none is possible. Each is for the cook with the fewest portions, out of the short ones whom a trade can help, and then the earliest on the list.
- Of that cook's trades, the app takes the one with the fewest helpers, and then the one that leaves the fewest pairs of like portions over all the boxes. After that it takes the earliest on the list, comparing the dish that the short cook takes, its helper, the dish that the helper gets, and so on.
- Varied boxes only makes trades in which each helper ends with no more of the dish that they get than half the size of their box, rounded up. The short cook has no such limit. Fullest boxes makes those trades first, and then goes on without the limit.
- A new swap starts on Varied boxes, and one from before there were trades is on Rounds only.
- Until the deal, the host may pick a way, and sees each one's portions in boxes, spares and short cooks. The trial deal follows the chosen way. Cooks don't see the way until the deal.
- A packing list, and the host's table, say how many more portions a box has than the rounds gave it (gained), and how many of those it no longer has (exchanged). A figure of 0 is left out.
