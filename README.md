# Our Share of the Steer

A shared freezer list for households that bought beef together. Each household is owed its share of every class, so nobody ends up with all the ground beef and none of the ribeyes. Going over in one class counts against its total weight.

There are six standard classes. Under Classes, on the share screen, an organizer can add up to ten more for the cuts that the group prizes, even after the taking has begun. If a cut was misspelled, "Rename this cut", in a package's menu, corrects all of its packages that are still in the freezer.

Whoever starts an order is its organizer. They enter the shares, list the packages, and send each household an invitation link. Members see what they have left and which packages fit, record what they take, ask for a package that doesn't fit, and trade one class for another. [NOTES.md](NOTES.md) has the rules, and what was decided where the brief left a question open.

## Starting it

    stet run --watch                  # serves it at http://127.0.0.1:8081
    stet prove --thorough             # proves the rules
    stet test --thorough --scripts    # runs the tests, and tries the built server

These need Node 22.15 or later, and one script needs Python 3. Create an account with any address, and `stet run` prints the code that it would have mailed.

## What's proved

The proofs are about the server, and about calls that return. They trust Stet's store, and that signing in finds the right account. They can't tell if one person has two accounts.

These parts of the rules below are only tested:

- That what a rule allows does succeed.
- That two spellings are the same cut if they differ only in capitals, or in spaces at either end.
- That a name is saved with one ordinary space between its words, however it's entered, and that names which were already saved count as they did (src/spaces.tests).
- That no package or trade is read twice when a balance is worked out.
- That the screens show the figures that were proved, and say correctly which packages fit.

### For every change

These hold for every mutation, including any that's added later (src/state.stet and src/rules.stet). The one exception is deleting an order, which deletes everything in it. A rule marked † is checked on every call, and the proof is that no mutation skips the check.

**Taking and asking**

- A package that has been taken can't be taken again, changed or removed until it's put back. A package keeps its number, which is never used again.
- A take never leaves a household over its share of that class, or over its total, unless an organizer approves it. †
- Only a household's own members, or an organizer, can take a package for it, put one back, or make or withdraw its request. An hour after a take, only an organizer can put the package back.
- A take names whoever recorded it, or if it was approved, whoever asked.
- Only an organizer can answer a request. An approval takes the package, with the label that was asked for. A request lapses only if its package is taken, changed or removed. However a request ends, that's final.

**Trading**

- A trade is offered by someone in one household, and can only be accepted by someone else in the other. Only the first household can withdraw it, and only the second can decline it. Its terms never change, and its answer is final.
- Nobody trades away more than they have left in a class, in one trade or in several at once. †
- No trade leaves either side with more left, in the class that it gets, than the freezer holds. †
- A side that gives more pounds than it gets isn't over its total afterward. †

**Adding, changing or removing a class**

- It alters no package's label, and no take, request or trade.
- It never lowers what a household is owed in a class to less than nothing, or leaves two classes naming one cut. †
- If it moves a package into or out of a class that an open offer names, that offer is never accepted.
- A class can't be removed while an open offer or an agreed trade names it (src/integrity.stet).

Those rules cover only changes to the classes themselves. Changing the shares, or correcting or removing a package, can leave a household over, or owed less than nothing, and it ends no offer. Renaming a cut is under "For today's code".

**People**

- Only an organizer changes the shares, the classes or the list, or makes invitation links.
- An order always has an organizer, though their account may be disabled. They can delete the order only when they're alone in it, but they can remove everyone else first.
- Someone gets into an order only by starting it, or by joining a household whose link is still good. A stranger can change nothing else, and nobody can be moved to another household.
- A link lasts 14 days at most, and ends when anyone in the order is demoted or removed.
- An offer is accepted only while its author is still in the household that made it. A request is approved only while its author is in that household, or is an organizer.
- While an account is disabled, its offers can't be accepted, its requests can't be approved, and its links let nobody in. A link from before links named their maker works until it expires.
- Every member, link, take, waiting request, open offer and agreed trade belongs to a household that's in the order (src/integrity.stet).
- Each change to a share, a class, a member, a package, a request or a trade adds a line to the activity, with its true author and time. No line ever changes.

### The arithmetic

These hold for any order that the rules above allow (src/fairness.stet and share/class_list.stet).

- A balance is worked out from all of its order's packages and trades, and from no others.
- Every package, taken or not, counts in exactly one of its order's classes. That's the one that names its cut if any does, or else the one that it's listed under.
- Each share is within a hundredth of a pound of the household's exact fraction of the class.
- Accepting an offer moves exactly its terms, each from its giver to the other side. It moves nothing for a third household or in a third class. Any other answer moves nothing at all.
- However many trades there are, the total owed in a class is exactly that class's weight.
- What the households have left in a class adds up to what's in the freezer, where being over counts as less than nothing.
- The shortage in a class is what its households are over by, added up. The other households have exactly that much more left than the freezer holds.
- A household's total is all that it's owed, less the weight of every package that it has taken.

### For today's code

A new export isn't covered by these until it has a claim of its own.

- Whatever a stranger asks of an order by its id, they get the same refusal, whatever is in it and whether or not it exists (src/privacy.stet). For asking for an invitation link, that's only tested.
- Joining a household takes the code from its own link. A code works only while that link is good and its maker isn't disabled.
- Renaming a cut gives the new name to every package of that cut that's still in the freezer (src/packages.stet). The new name can move them to another class, while those that were taken stay where they were. How its spaces are tidied is only tested.
- A renaming never lowers what a household is owed in a class to less than nothing. That's checked on every call. It can still leave a household over, by what it has taken.
- A renaming changes no package's number, weight or take, or what it's listed under. It changes no package of another cut or order, no class's list of cuts, and no trade.
- A renaming that's refused changes nothing. If it's refused for going over the day's limit on changes, that's only tested.

The compiler also checks that an order's details, packages, requests, trades and activity can only be opened through a membership, an invitation, or the rules and invariants (src/main.stet).

## What's only checked as it runs

- That only staff set someone else's name.
- That the rows which another release saved belong to their orders and households, and that each of its orders has an organizer. A release tests that before it starts on them.

## What's only tested

- That what's allowed does succeed, and that a request does lapse when its package changes. src/tally.tests compares the server with a plain model after each of 60 generated steps, which include changing the shares, the classes and the list, renaming cuts, and disabling accounts, while offers and requests wait. That includes whether each offer is shown as acceptable, its shortages, how far over each request goes, and the figures that are shown before a change of classes.
- That a change of classes is refused if its figures have changed, that classes have different names, and that a removed class's name is kept (src/own_classes.tests).
- When a renaming is refused, that it adds just one line to the activity, or none if no package changes, and the counts and classes that its form shows (src/renaming.tests).
- That a second tap undoes no take, and that Undo covers none of the ticked packages' buttons (src/undoing.tests).
- That the screens and dialogs fit a phone, with every name and note at its longest (src/phones.tests). The phone in both is Chromium's emulation of one.
- That each rule refuses a bad change (src/state.tests).
- That nothing of an order leaks into an outsider's other replies, such as those about an order of their own (src/privacy.tests and src/access.tests), and that members aren't sent email addresses. How long a reply takes is neither tested nor proved.
- Which settled requests and offers are listed, and in what order (src/settled.tests).
- What each line of the activity says, and the limits on packages, requests, offers and a person's changes in a day.
- Screens that are out of date, people who act at once, lost replies, crashes and restarts.
- Everything on the page, and the accounts.

## Finding your way

src/ is the server. Start with records.stet for the data, ledger.stet for the arithmetic, and access.stet for who may do what. site/src/ is the page, and share/ has what both use, such as class_list.stet, which says what a package counts in. Most scenes begin from the order in src/fixtures.tests.

The page uses Stet's look, data tables, dialogs, menus, tabs, toasts, combobox and icons. It leaves the data table's own row selection, which ends at each search, because people look up one package after another and then take them together. It also leaves MultiSelect's `allows_custom`, which would end a cut's name at a comma. Stet has no part for charts, so the steer is drawn by hand.

Nobody is sent mail about a request or an offer. It shows as a count in the app.

## Putting it online
Anyone can create an account, with a code that's mailed to them, unless share/joining.stet says otherwise. The site needs no admin. If it has some, they manage accounts at /people, and can demote or disable each other.

For a hosting service, run `stet release --verify --target x86_64-linux-gnu` and then `stet deploy docker`, which adds a Dockerfile and out/backup. Ship everything in out/, and give it these settings. `stet doc DEPLOY BACKUPS` has the rest.
- HOST=0.0.0.0 serves other machines, and PORT is 8080 by default. HOSTS lists the names that people call it by, separated by commas, such as notes.example.com or a router's nas.lan or nas.fritz.box. The server refuses any other, apart from an address or a local name such as localhost.
- STET_BEHIND_PROXY=https says that a proxy in front of it handles TLS. With no proxy, as on a local network, set it to `none`. Passwords and cookies then travel unencrypted.
- DATA is the folder that it saves in, which has to be on a disk that lasts. After the first start, set DATA_THERE=1, so that it won't start empty if that disk is missing. Back it up with `out/backup --from FOLDER --to NEW_FOLDER`, and never with cp.
- ADMIN_EMAIL and ADMIN_PASSWORD add an admin. Use an address that's yours, since its mail can reset the password. If no admin can sign in, a new address adds another.
- SMTP is the mail relay's HOST:PORT, and SMTP_LOGIN is user:password@HOST if it needs a login. MAIL_FROM is the sender's address, and SITE_URL is where a mail's links lead. Without SMTP the built server starts, but nobody can create an account.
