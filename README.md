# Freezer Meal Swap

This is a web app for friends who cook for each other's freezers. Each cook brings a batch of one dish, and takes home a varied box of everyone else's. The app works out what goes in each box.

## How a swap goes
1. **The host starts a swap,** and sends its link to the cooks. Anyone with an account can host, and the host may cook too.
2. **Each cook enters a dish,** with its allergens and 1 to 99 portions, and ticks the other dishes that their household would eat. A cook with a small freezer can also say how many portions they have room for.
3. **The host closes the list.** Cooks can then print a label for each portion. Their choices are now fixed, but one who finds an allergen in their dish can still add it, and everyone in the swap is warned.
4. **On the day, the host counts what arrives, and deals.** Portions go out in rounds, and are then traded between boxes to fill the short ones. The host picks the way: Rounds only makes no trades, Varied boxes makes those that keep boxes varied, and Fullest boxes makes all that it can.
5. **Each cook packs their box** from their own packing list. What couldn't be dealt goes on the spare table. To correct a count or change the way, the host can take the deal back.

[NOTES.md](NOTES.md) has the exact rules.

## Try it
You need Stet, and Node 22.15 or later. In this example you play three cooks in one browser. To change cooks, choose "Sign out" from the menu at the top right.

1. Start the server from this folder, and open http://127.0.0.1:8080 once it prints `ready 8080`. It keeps what you enter in data/.

       stet run

2. Press "Create an account". Enter `ann@example.com`, `Ann` and a password such as `freezer-swap`, and press "Join". The server prints its mail instead of sending it, so look in the terminal for these two lines. Enter the code from yours, and press "Join" again.

       … mail: not sent, to "ann@example.com": "Your code to join"
       … mail:   8kan-rmxc-cr8x

3. Press "Host a swap", enter a name and a day that hasn't passed, and press "Start the swap". Copy the invitation link. Press "Add your own dish", enter 4 portions of Chili with any diet, and press "Add my dish".
4. Sign out, open the link, and create an account for Bo in the same way. Add 3 portions of Dal, and tick "We'd eat this" on the Chili.
5. Do the same for Cy, who adds 3 portions of Pie and ticks the Chili and the Dal.
6. Sign in as Ann, open the swap, and tick the Dal and the Pie under "Dishes". Under "Host", press "Close the list", "Close it" and then "Deal the boxes".

Each cook now finds their packing list under "Your box".

| Cook | Their packing list says | Their box |
|-|-|-|
| Ann | You brought 4, and take home 4 portions of 2 dishes. | 2 Dal, 2 Pie |
| Bo | You brought 3, and take home 2 portions of 1 dish. The dishes that you ticked ran out. | 2 Chili |
| Cy | You brought 3, and take home 3 portions of 2 dishes. | 2 Chili, 1 Dal |

One Pie is on the spare table. If Ann takes the deal back, picks Fullest boxes and deals again, every box is full.

## What's proved
The proofs are about the server, and stop at its reply. They don't rule out a panic, say nothing of timing, and take Stet's store and sign-in on trust.

A cook's *number* is how many portions they've said that they have room for. The *size* of their box is what they brought, or their number if that's less. A box with fewer portions than its size is *short*.

- **Every deal is fair.** Nobody is dealt their own dish, a dish that they haven't ticked, or more than the size of their box. Every portion is in exactly one box or on the spare table, and nobody is short while a dish that they ticked is spare. A deal can't be altered, only taken back.
- **The rounds give variety.** At each turn, a cook gets a dish that they have the fewest of, out of those that they ticked and that are left.
- **Trades leave no box smaller.** With Fullest boxes, no fair deal could put more portions in boxes. With Varied boxes, a box that the rounds filled never has more of a dish than half its size, rounded up, or what the rounds gave it, if that's more.
- **Closing is final.** After it, no cook, tick or number changes, and a dish changes only by gaining allergens. The host can still delete the whole swap.
- **A late allergen gets through.** Every cook on a closed list can add one to their dish, and that moves no portion. It's in the list of dishes that everyone in the swap is sent, marked as late.
- **Nobody acts for someone else.** Only a cook enters or edits their dish, ticks and number, or checks things off their packing list. Only the host removes another cook, closes, counts, picks the way, deals, takes a deal back or deletes the swap. Joining by the invitation takes the current link, and a swap with fewer than 30 cooks.
- **People are sent the deal that was saved.** Each cook is sent exactly their box, everyone in the swap the spare table, and the host every box.
- **The six queries behind a swap's screen keep its secrets.** A stranger is answered as if the swap didn't exist. A cook who isn't the host is told nothing of the link, the forecasts, or another cook's ticks, number, box, trades or check marks. The exception is what follows from their own packing list, the spare table and the way. In a small swap, those can give away some ticks or trades, or an exact number.

A deal that another release saved is checked when the server starts, but only against the rules for a fair deal.

## What's only tested
Three rules aren't proved, but are also checked on every write. A dish loses its ticks when its recipe is edited, removing a cook replaces the link, and only staff set someone else's name.

- **Everything on the page** is only tested, including its figures, its allergen warnings and the saving of its forms. So are its fit on a phone and its names for a screen reader.
- **The rounds' tie-breaks and the choice of trades** are compared with plain models, and with deals worked out by hand. So is Varied boxes' limit for a helper whose own box is short.
- **That a valid request is accepted and saves what was asked for** is, for most requests, only compared with a plain model of a whole swap. So are the forecasts and the trial deal.
- **That nothing leaks elsewhere,** through "Your swaps", the invitation or the reply to a change, is tested by playing a swap twice with different secrets.
- **Out-of-date screens, races, lost replies and crashes** are simulated. The limit of 200 swaps and a swap of the largest size are tested too.

No test covers how a printout falls on its sheets, and opening an earlier release's data has only been tried by hand.

## The code
    stet run --watch    # serves it at http://127.0.0.1:8081, and takes each edit as you save it
    stet test           # runs the tests. With --scripts, it also tries the built server
    stet prove          # proves the claims
    stet accept         # records the saved types, after they change

Start with src/model.stet for the data, src/dealing.stet for the rounds and src/trading.stet for the trades. The rules for every write are in src/state.stet and src/swap_rules.stet, and src/access.stet says who may see what. The longer proofs are in src/trading_proof.stet, src/boxes_proof.stet and src/privacy.stet. The screens are in site/src/.

The tests are in src/, each file named for its subject. Most begin from the swap in src/sample_swap.tests, and take the steps in src/swap_steps.tests.

The page uses Stet's look, data table, tabs, menus, dialogs, toasts, avatars and icons. It leaves out MultiSelect, which hides its options until it's opened: a cook should see every allergen to check, and read a dish's ingredients beside its tick. The three ways are radio buttons on the look's cards, and not a data table, since they're one choice to make. The notice of an edit that closing cut off is the look's alert, and not a toast, since it has to stop naming an allergen once that's added.

## Putting it online
Stet's pages are experimental, and `stet doc KNOWN.pages` lists their known bugs.

For a hosting service, run `stet release --verify --target x86_64-linux-gnu` and then `stet deploy docker`, which adds a Dockerfile and out/backup. Ship everything in out/, and give it these settings. `stet doc DEPLOY BACKUPS` has the rest.
- HOST=0.0.0.0 serves other machines, and PORT is 8080 by default. HOSTS lists the names that people call it by, separated by commas, such as notes.example.com or a router's nas.lan or nas.fritz.box. The server refuses any other, apart from an address or a local name such as localhost.
- STET_BEHIND_PROXY=https says that a proxy in front of it handles TLS. With no proxy, as on a local network, set it to `none`. Passwords and cookies then travel unencrypted.
- DATA is the folder that it saves in, which has to be on a disk that lasts. After the first start, set DATA_THERE=1, so that it won't start empty if that disk is missing. Back it up with `out/backup --from FOLDER --to NEW_FOLDER`, and never with cp.
- Back up before each upgrade. A release that lacks a saved field won't start on data that has it, unless you tell it to drop the field, as its log explains. Dropping `late_allergens` keeps those allergens in their recipes, but loses the warnings about them. Don't drop `way` or `traded` once a deal has had trades: an older release would show its boxes as if the rounds had dealt them. Don't drop `room` once a cook has given a number: an older release would deal them more than they have room for, and may refuse to start on a deal that kept to it. Once a dish has celery, lupin, mustard or sulfites, a release from before those refuses the data.
- ADMIN_EMAIL and ADMIN_PASSWORD add an admin, who is optional and only looks after accounts. Use an address that's yours, since its mail can reset the password. Admins can demote or disable each other, and if none can sign in, a new address adds another.
- SMTP is the mail relay's HOST:PORT, and SMTP_LOGIN is user:password@HOST if it needs a login. MAIL_FROM is the sender's address, and SITE_URL is where a mail's links lead. Creating an account takes a mailed code, so a built server needs these, or SMTP=log to print its mail.

## Limits
- **Only thirteen allergens can be named:** gluten, dairy, eggs, peanuts, tree nuts, soy, sesame, fish, shellfish, celery, lupin, mustard and sulfites. "No allergens listed" says nothing about any other, so the forms tell a cook to tell the group of those.
- **Anyone may create an account.** Each hosts up to 200 swaps, but someone with hundreds of email addresses could still fill the server, and an admin can't delete their swaps. To have people join only by invitation, change the setting in share/joining.stet.
- **A swap whose host has gone stays as it is.** Nobody else can take it over, deal it or delete it, not even an admin, and its cooks can't leave once it's closed.
- **A press on a tick can miss** if it also leaves the field for a cook's number, with a mouse in a narrow window or when the page has to ask which number to keep. The tick then stays as it was.
- **Deleting a swap deletes its allergen warnings,** though the food may still be in freezers. A cook who hadn't looked by then is never warned, so tell the group first.
- **A cook who has packed isn't told when their box is dealt again.** Their packing list just changes, with nothing checked off, so a host who takes a deal back should say so.
