# Freezer Meal Swap

Home cooks each bring a batch of one dish, and take home a varied box of everyone else's. Anyone with an account can host a swap and send round its link. Cooks enter a dish and tick the others that their household would eat. One with a small freezer can say how many portions they have room for. The host closes the list, counts what arrives, and deals. Portions go out in rounds, and are then traded to fill short boxes, as far as the host chooses: Rounds only, Varied boxes or Fullest boxes. Each cook gets a packing list and labels to print, and what couldn't be dealt goes on the spare table. A cook who finds an allergen after closing can still add it, and everyone in the swap is warned. [NOTES.md](NOTES.md) has the rules.

    stet run --watch    # serves it at http://127.0.0.1:8081, and prints the mail that it would send
    stet test           # runs the tests. With --scripts, it also tries the built server
    stet prove          # proves the claims
    stet accept         # records the saved types, after they change

It's written in Stet, and the first two need Node 22.15 or later. Creating an account takes a mailed code, so a built server needs the mail settings below, or SMTP=log to print its mail. An admin is optional, and only looks after accounts. Admins can demote or disable each other.

## What's proved
The proofs are about the server. They stop at its reply, so what the page shows and sends is only tested. They don't rule out a panic, say nothing of timing, and take Stet's store and sign-in on trust. Most rules say what can't happen. That a valid request goes through is only tested, except where a rule says that someone can do something.

A cook's *number* is how many portions they've said that they have room for. The *size* of their box is what they brought, or their number if that's less. A box with fewer portions than its size is *short*.

**Every deal.** No request can save a change that breaks these, or those under "The list", even a request that's added later. The server also checks them on every write.
- Nobody is dealt their own dish, a dish that they haven't ticked, more portions than they brought, or more than their number. That a dish loses its ticks when its recipe is edited isn't proved, but is checked on every write.
- Every portion is in exactly one box, or on the spare table.
- Nobody goes home short while a dish that they ticked is on the spare table.
- The saved deal is the one that the rounds and trades give for the closed list, its numbers, its counts and its way.
- A deal can't be altered, only taken back, which clears the check marks. Nothing is checked off without a deal.
- The way doesn't change while there's a deal, or as one is taken back.

**The list.**
- Once the list is closed it stays closed, and no cook, tick or number changes, though the host can still delete the whole swap.
- Closing takes two cooks, and counts only change between closing and dealing.
- After closing, a dish changes only by gaining allergens, and only from its own cook. Those allergens, and no others, are marked as late. They stay in its recipe and stay marked.
- A cook's number is from 1 up to the portions that they promise.
- A cook has one dish, and nobody else enters or edits it, ticks for them, sets their number or checks things off their list.
- Only the host changes a swap's details, link, counts or way, removes another cook, closes, deals, takes a deal back or deletes the swap.
- Nobody joins without the swap's current link. That they really sent it is proved only of today's one way to join, `invitations.accept`.
- Nobody joins a swap that has 30 cooks. Cooks keep their order, and a newcomer goes last.
- Nobody starts a swap once 200 are counted as theirs. Counting them is only tested.

**The rounds.** These hold for every list, before any trades. Turns follow the list, and each round starts one cook further on.
- At each turn a cook gets a dish that they have the fewest of, out of those that they ticked and that are left.
- A cook whose box is short only misses a turn if nothing that they ticked is left.

**The trades.** These hold for every list too. Which trades are made is only tested, and so is that Varied boxes makes all that it may.
- Rounds only makes no trades.
- Trading comes to an end, and leaves no box smaller than the rounds did.
- With Fullest boxes, no deal could put more portions in boxes while keeping to the ticks, counts and numbers, and giving nobody their own dish.
- With Varied boxes, a box that the rounds filled never has more of a dish than half its size, rounded up, or what the rounds gave it, if that's more. The limit for a helper whose own box was short is only tested.
- A box's "gained" is how much it has grown since the rounds. Its "exchanged" is how many portions from the rounds it no longer has.

A deal that another release saved is checked when the server starts, but only against the first three rules under "Every deal".

**What people ask for.**
- A new swap starts on Varied boxes. The host, and nobody else, can pick a way whenever there's no deal, and that changes nothing else in the swap. A deal is only made by the way that the host's screen sent.
- A tick, an untick or a count that's accepted is saved. That it leaves the cook's other ticks, or the other counts, alone is only tested.
- While the list is open, a cook whose screen is up to date can set any number up to their promise, or clear it. That's saved, and nothing else in the swap changes. That a newcomer has no number, and that editing a dish keeps it, is only tested.
- Once the list is closed, every cook, and nobody else, can add allergens. Their dish then has just those that it had and those that they asked for. No portion moves, no count or check mark changes, and a later deal isn't affected.

**What people are sent.**
- The list of dishes has each one's saved recipe and late allergens. A dish is sent as ticked just when the deal would count the tick.
- Everyone in a swap, and nobody else, can get that list, and a summary that's flagged just when a dish has a late allergen. That the page draws a warning for each, and that "Your swaps" lists just a person's own swaps, is only tested.
- After a deal, each cook is sent exactly their box, with what it gained and exchanged. Everyone in the swap is sent exactly the spare table, and the way that was used. Together these have every portion that arrived, and each pile has the right cook, recipe and late allergens.
- After a deal, the host's table has those same cooks, dishes, boxes, gains, exchanges and spares, and the saved counts.
- A cook is sent their own number, with their dish and their packing list. The host is sent everyone's, at every stage.

**What's kept from people.** The first three are proved of the six queries behind a swap's screen, which src/privacy.stet lists. That "Your swaps", the invitation and the replies to changes give nothing away is only tested.
- A stranger is answered as if the swap didn't exist.
- Only the host is sent the three forecasts.
- A cook who isn't the host is told nothing of the link, or of another cook's ticks, number, box, trades or check marks, even in a refusal. The exception is what follows from their own packing list, the spare table and the way that was used. In a small swap, those can give away some ticks or trades, or another cook's exact number.
- A link only opens the swap that has it now. Once the list is closed, someone who isn't in that swap gets a fixed refusal, with nothing of the swap in it.
- A query can only look inside a swap for its host, its cooks or someone with its link, and a link only serves to see the invitation and to join. But the server's own code can always read who is in each swap, and its link.

## What's checked on every write, and tested
- A dish loses its ticks when it changes before closing, and they never come back by themselves.
- Removing a cook replaces the link.
- Only staff set someone else's name.

## What's only tested
- The rounds' tie-breaks, against a plain model and against deals worked out by hand.
- Whom each trade is for and which one is taken, against a plain model that tries every trade, and against cases worked out by hand.
- That a swap with no numbers is dealt as it was before there were any, against digests of 300 lists that the earlier release dealt each way, and against the plain models.
- That the forecasts and the trial deal are those of their ways.
- That a cook can't tell whom they traded with, by playing one swap with two different helpers.
- That a valid request is accepted, and that the other mutations save what was asked for, against a plain model of a whole swap.
- That the mutations, the invitation and the list of your swaps give away nobody's ticks, number or box, and that only staff can tell a member's email address.
- That each screen shows the right figures, and fits a phone and a laptop even with long, unbroken names. On a phone, the counting rows' figures are measured to be in one column.
- That the page shows a late allergen on the dish's card, its labels, the packing lists and the spare table, draws the warnings, and has the cook confirm first.
- That each of the thirteen allergens can be named on joining, in an edit and after closing, and that the forms say to tell the group of any other.
- That the form for a late allergen, and its question, outlast deals and take-backs, and that closing tells a cook of an edit that it cut off, with the allergens that were lost. These draw the swap's address, the edits and the host's steps.
- That a cook's number is saved as they leave its field, and says "Not saved" until it is, even offline or after a change on another device. A press on a tick that leaves the field is measured to land at three widths. With a mouse it can still miss, in a narrow window or if the page has to ask which number to keep, and the tick then stays as it was.
- That no two controls on a swap's screens have the same spoken name, even if dishes and cooks share theirs.
- Screens that are out of date, races, lost replies, crashes and restarts, and a swap of the largest size, with over 600 trades.

A swap that's saved with no way is tested to be on Rounds only. Starting on the data of the releases before trades, before cooks' numbers and before the last four allergens was tried by hand.

One test checks that late allergens show under the print styles, but none covers how a printout falls on its sheets. The labels, a packing list and the host's table have been looked at as PDFs from Chromium, but not on paper.

## The code
Start with src/model.stet for the data, src/dealing.stet for the rounds, src/trading.stet for the trades, src/swap_rules.stet and src/state.stet for the rules, and src/access.stet for who may see what. src/trading_proof.stet holds the proof that Fullest boxes can't be beaten, and src/boxes_proof.stet and src/privacy.stet those about replies. The screens are in site/src/.

The page uses Stet's look, data table, tabs, menus, dialogs, toasts, avatars and icons. It leaves out MultiSelect, which hides its options until it's opened: a cook should see every allergen to check, and read a dish's ingredients beside its tick. The three ways are radio buttons on the look's cards, and not a data table, since they're one choice to make. The notice of an edit that closing cut off is the look's alert, and not a toast, since it has to stop naming an allergen once that's added.

## Putting it online
Stet's pages are experimental, and `stet doc KNOWN.pages` lists their known bugs.

For a hosting service, run `stet release --verify --target x86_64-linux-gnu` and then `stet deploy docker`, which adds a Dockerfile and out/backup. Ship everything in out/, and give it these settings. `stet doc DEPLOY BACKUPS` has the rest.
- HOST=0.0.0.0 serves other machines, and PORT is 8080 by default. HOSTS lists the names that people call it by, separated by commas, such as notes.example.com or a router's nas.lan or nas.fritz.box. The server refuses any other, apart from an address or a local name such as localhost.
- STET_BEHIND_PROXY=https says that a proxy in front of it handles TLS. With no proxy, as on a local network, set it to `none`. Passwords and cookies then travel unencrypted.
- DATA is the folder that it saves in, which has to be on a disk that lasts. After the first start, set DATA_THERE=1, so that it won't start empty if that disk is missing. Back it up with `out/backup --from FOLDER --to NEW_FOLDER`, and never with cp.
- Back up before each upgrade. A release that lacks a saved field won't start on data that has it, unless you tell it to drop the field, as its log explains. Dropping `late_allergens` keeps those allergens in their recipes, but loses the warnings about them. Don't drop `way` or `traded` once a deal has had trades: an older release would show its boxes as if the rounds had dealt them. Don't drop `room` once a cook has given a number: an older release would deal them more than they have room for, and may refuse to start on a deal that kept to it. Once a dish has celery, lupin, mustard or sulfites, a release from before those refuses the data.
- ADMIN_EMAIL and ADMIN_PASSWORD add an admin. Use an address that's yours, since its mail can reset the password. If no admin can sign in, a new address adds another.
- SMTP is the mail relay's HOST:PORT, and SMTP_LOGIN is user:password@HOST if it needs a login. MAIL_FROM is the sender's address, and SITE_URL is where a mail's links lead.

### Limits
- **Only thirteen allergens can be named:** gluten, dairy, eggs, peanuts, tree nuts, soy, sesame, fish, shellfish, celery, lupin, mustard and sulfites. "No allergens listed" says nothing about any other, so the forms tell a cook to tell the group of those.
- **Anyone may create an account.** Each hosts up to 200 swaps, but someone with hundreds of email addresses could still fill the server, and an admin can't delete their swaps. To have people join only by invitation, change the setting in share/joining.stet.
- **A swap whose host has gone stays as it is.** Nobody else can take it over, deal it or delete it, not even an admin, and its cooks can't leave once it's closed.
- **Deleting a swap deletes its allergen warnings,** though the food may still be in freezers. A cook who hadn't looked by then is never warned, so tell the group first.
- **A cook who has packed isn't told when their box is dealt again.** Their packing list just changes, with nothing checked off, so a host who takes a deal back should say so.
