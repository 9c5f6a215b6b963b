# Notes

## Open questions
None.

## Rules that always hold

### The deal
- Nobody is dealt their own dish.
- Nobody is dealt a dish that they didn't tick, as it was described when the list closed.
- Nobody is dealt more portions than they brought.
- Nobody is dealt more portions than they said that they have room for.
- Every portion is in exactly one box, or on the spare table.
- At each turn of the rounds, a cook gets a dish that they have the fewest of so far, out of those that they ticked and that haven't run out.
- Nobody goes home short while a dish that they ticked is on the spare table.
- Trading leaves no box smaller than the rounds did.
- With Fullest boxes, no deal within the first five rules could put more portions in boxes.
- With Varied boxes, a box that the rounds filled never has more of a dish than half its size, rounded up, or what the rounds gave it, if that's more.
- A swap in which nobody gives a number for their room is dealt as it was before there were such numbers.
- The same ticks, counts, numbers and way always give the same boxes, so dealing again isn't a second roll of the dice.
- The way doesn't change while there's a deal, or when one is taken back.
- The packing lists and the spare table that people see are exactly the saved deal, after its trades.
- A cook never learns whom they traded with, or sees what another box gained or exchanged, or the three forecasts.
- A deal is never altered. It can only be taken back, and its check marks go with it.

### The list
- Nobody starts a swap while they host 200, counting past ones.
- Nobody joins without the swap's current link, or once it has 30 cooks.
- Cooks stay in the order that they joined.
- Once the host closes the list, nobody joins, leaves, or changes a tick or their number, and the list stays closed.
- After closing, a dish changes only by gaining allergens, and only from its own cook.
- Adding an allergen after closing moves no portion and clears no check mark, and a later deal gives the boxes that it would have given anyway.
- An allergen is marked as late just when it was added after closing, and stays so.
- Everyone in a swap is warned of every allergen that's added after closing, and nobody else is.
- Adding an allergen shows its cook nothing new about who ticked the dish or was dealt it.
- Closing, dealing or taking a deal back never silently drops an allergen that a cook has checked.
- Wherever a dish's allergens are shown, they include every one that its cook has added.
- Nobody enters or changes a dish, a tick or a number for someone else, not even the host.
- A cook's number is a whole number from 1 up to the portions that they promise. Only they and the host see it.
- A number on a cook's screen is either saved or marked "Not saved".
- A cook has one dish in a swap.
- Only the host changes a swap's details or its link, removes another cook, closes the list, corrects a count, picks the way, deals, takes a deal back or deletes the swap.
- Only its cook checks things off a packing list.

### Who sees what
| Who | Sees | Does |
|-|-|-|
| A visitor | The sign-in screen | Creates an account |
| Anyone signed in | The swaps that they host or cook for, and no others | Hosts a swap |
| Anyone signed in who has an open swap's link | Its details, its host's name and the names of its dishes | Joins it, by entering a dish |
| A cook | Every dish with its cook and count, the spare table, the way that was used, and their own ticks, number and box, with what it gained and exchanged, but nobody else's | Changes their dish, ticks, says what they have room for, leaves, adds allergens after closing, and checks off their packing list |
| The host | All that, the link, how many ticks each cook has given and got, each cook's number, a forecast for each way, a trial deal and every box | Runs the swap, and may cook for it too |
| The site's staff and admins | The list of accounts, but no more of any swap than anyone else | Invite and disable accounts. Admins give roles |

## Other rules that a user would notice
- Anyone may create an account.
- A batch is 1 to 99 portions.
- Allergens are always offered and shown in the order that README.md lists them, under "Limits".
- While the list is open, a dish loses its ticks if its name, ingredients, diet or allergens change, even to mend a typo. New portions or reheating notes keep them.
- While the list is open, a cook may set, change or clear a number, "We have room for", beside their ticks. Cooks start with none, even if they leave and come back. Changing it costs their dish no ticks.
- A number is saved, or cleared, by Save, by Enter or by leaving the field. "Not saved" is beside the field whenever it differs from what's saved. If another device has changed the number meanwhile, the cook is asked which to keep. The browser's Back, a reload and closing the tab don't count as leaving the field, so a number that still says "Not saved" isn't saved by them.
- The size of a cook's box is what they brought, or their number if that's less. The rounds, the trades, the forecasts and the trial deal go by that size, and a cook is short if they get fewer. So do the warning that they've ticked too few portions, the gaps in the picture of their box, and the host's "2 of 2".
- If the host counts fewer portions than a cook's number, their box is the size of the count. Their number stays as they gave it.
- An edit that lowers a dish's portions below its cook's number is refused, and tells them to lower or clear the number first. The app never changes it for them.
- A cook with a number still has their whole batch dealt out, and gets a label for each portion. Their packing list gives what they brought and their number, even if their box is empty. The host's table shows the number at every stage.
- The host may work out a cook's ticks, from the trial deals and the counts of ticks, and the page tells cooks so.
- A host who has 200 swaps deletes one to make room. There's no limit on how many someone cooks for.
- A list needs two cooks before it can be closed.
- Closing is final, so the host is warned first about any box that would go home short by the chosen way.
- If the list closes while a cook has changed anything in "Edit your dish", the form gives way to a notice that the edit wasn't saved. It names each allergen that they had checked, for as long as the dish lacks it, and points to "Add an allergen". It stays until they dismiss it, reload or leave the swap's screen. A form that's as it began just closes.
- After closing, before or after the deal, a cook adds allergens from their dish's card. They confirm first, since none can be taken off. Adding one that's listed changes nothing, and taking a deal back keeps them.
- The form that adds an allergen, and its question, stay open through a deal or its taking back. Once it's added, the cook is shown the dishes.
- A late allergen doesn't change a dish's diet, so a label can read "Vegan · Contains fish".
- The dish's card, the packing lists and the spare table say which allergens were added after closing. Its cook's own card tells them to print their labels again or write on the lids, and to tell the group. No mail is sent.
- The host and every cook, even the dish's own, are warned of each late allergen at the top of the swap, in print too, and its card in "Your swaps" says "Allergen added". Ticks and boxes make no difference, since anyone may have taken a spare or been passed a tub. A warning stays for good.
- A swap whose host has gone stays as it is. Nobody else can deal or delete it, and its cooks can't leave once it's closed.
- A swap can't be set for a day that has passed everywhere on Earth. Nothing else depends on its date: the list stays open until the host closes it.
- Counts are corrected between closing the list and dealing. A count of 0 is for a cook who didn't come, who then gets nothing.
- A correction is refused if the count has changed since the host's screen showed it, as from their other device.
- Cooks take turns in the order that they joined, and each round starts one cook further on.
- If a cook has equally few of several dishes, they get the one with the most portions left, and then the one that's next after their own on the list.
- Trades follow the rounds, as part of dealing. In a trade, a short cook takes a portion that they ticked from a helper's box. The helper gets a different dish that they ticked, from the spare table or from a further helper's box, and so on until the last gets a spare. A helper may be short too.
- Trades are made one at a time, until none is possible. Each is for the short cook with the fewest portions, out of those whom a trade can help, and then the earliest on the list.
- Of that cook's trades, the app takes the one with the fewest helpers, and then the one that leaves the fewest pairs of like portions over all the boxes. After that it takes the earliest on the list, comparing the dish that the short cook takes, its helper, the dish that the helper gets, and so on.
- The host picks one of three ways to deal, whenever there's no deal. Rounds only makes no trades. Varied boxes only makes those in which each helper ends with no more of the dish that they get than half the size of their box, rounded up. The short cook has no such limit. Fullest boxes makes those trades first, and then goes on without the limit.
- A new swap starts on Varied boxes. One from before there were trades is on Rounds only.
- Until the deal, the host sees all three ways, each with the portions in boxes, the spares and who'd be short. The trial deal follows the chosen way. Cooks don't see the way until the deal.
- Closing, dealing or taking a deal back is refused if the host's screen showed another way, even if the boxes would be the same. So is closing, if it showed another number for a cook's room.
- A packing list, and the host's table, compare each box with what the rounds gave it. They say how many portions bigger it is (gained), and how many of those from the rounds it no longer has (exchanged). A figure of 0 is left out.
- The host can take a deal back to correct a count or change the way. That clears what people had checked off.
- Removing a cook also replaces the link, so that they can't come back by it. A cook who leaves by themselves can.
- A control that's about one dish among several has the dish's number in its spoken name, as in "We'd eat Chili from Bob (dish 2)". So do the host's buttons for each cook.
