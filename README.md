# Freezer Meal Swap

Home cooks each bring a batch of one dish, and take home a varied box of everyone else's. Anyone with an account can host a swap and send round its link. Cooks enter a dish and tick the others that their household would eat. The host closes the list, counts what arrives, and deals. Each cook gets a packing list and labels to print, and what couldn't be dealt goes on the spare table. [NOTES.md](NOTES.md) has the rules.

    stet run --watch    # serves it at http://127.0.0.1:8081, and prints the mail that it would send
    stet test           # runs the tests. With --scripts, it also tries the built server
    stet prove          # proves the claims
    stet accept         # records the saved types, after they change

It's written in Stet, and the first two need Node 22.15 or later. Creating an account takes a mailed code, so a built server needs the mail settings below, or SMTP=log to print its mail. An admin is optional, and only looks after accounts. Admins can demote or disable each other.

## What's proved
No mutation, including any that's added later, can break these. The server also checks them on every write.
- Nobody is dealt their own dish, a dish that they haven't ticked, or more portions than they brought.
- Every portion is in exactly one box, or on the spare table.
- Once the list is closed it stays closed, and no cook, dish or tick changes, though the host can still delete the whole swap.
- A cook has one dish, and nobody else enters or edits it, ticks for them or checks things off their list.
- Only the host changes a swap's details, link or counts, removes another cook, closes, deals, takes a deal back or deletes the swap.

These are proved of the function that deals, for every list. That its answer is the one that's saved is only tested.
- At each turn a cook gets a dish that they have the fewest of, out of those that they ticked and that are left.
- Nobody goes home short while a dish that they ticked is on the spare table.

A query can only look inside a swap through two functions, which are proved to give it just to its host, its cooks or someone with its link. That each query passes them the real caller is only tested.

The proofs don't rule out a panic, and they take Stet's store on trust.

## What's only tested
- The order of turns and the tie-breaks, against a plain model and against deals worked out by hand.
- That a dish loses its ticks when it changes. This is also checked on every write.
- That a cook isn't sent another's ticks or box. In a small swap they may still guess some from the spare table.
- That a mutation saves what was asked for, and that each screen shows the right figures.
- Screens that are out of date, races, lost replies, crashes and restarts, and a swap of the largest size.

Printing hasn't been tried on paper.

## The code
Start with src/model.stet for the data, src/dealing.stet for the deal, src/swap_rules.stet and src/state.stet for the rules, and src/access.stet for who may see what. The screens are in site/src/.

The page uses Stet's look, data table, tabs, menus, dialogs, toasts, avatars and icons. It leaves out MultiSelect, which hides its options until it's opened: a cook should see every allergen to check, and read a dish's ingredients beside its tick.

## Putting it online
Stet's pages are experimental, and `stet doc KNOWN.pages` lists their known bugs.

For a hosting service, run `stet release --verify --target x86_64-linux-gnu` and then `stet deploy docker`, which adds a Dockerfile and out/backup. Ship everything in out/, and give it these settings. `stet doc DEPLOY BACKUPS` has the rest.
- HOST=0.0.0.0 serves other machines, and PORT is 8080 by default. HOSTS lists the names that people call it by, separated by commas, such as notes.example.com or a router's nas.lan or nas.fritz.box. The server refuses any other, apart from an address or a local name such as localhost.
- STET_BEHIND_PROXY=https says that a proxy in front of it handles TLS. With no proxy, as on a local network, set it to `none`. Passwords and cookies then travel unencrypted.
- DATA is the folder that it saves in, which has to be on a disk that lasts. After the first start, set DATA_THERE=1, so that it won't start empty if that disk is missing. Back it up with `out/backup --from FOLDER --to NEW_FOLDER`, and never with cp.
- ADMIN_EMAIL and ADMIN_PASSWORD add an admin. Use an address that's yours, since its mail can reset the password. If no admin can sign in, a new address adds another.
- SMTP is the mail relay's HOST:PORT, and SMTP_LOGIN is user:password@HOST if it needs a login. MAIL_FROM is the sender's address, and SITE_URL is where a mail's links lead.
