# Our Share of the Steer

This is a shared freezer list for households that bought beef together. Each household is owed its share of every class, such as steak, roast and ground, so nobody ends up with all the ground beef and none of the ribeyes.

Whoever starts an order is its organizer. They enter the shares, list the packages, and send each household an invitation link. Members see what they have left and which packages fit, record what they take, ask the organizer for a package that doesn't fit, and trade one class for another. Nobody is sent mail about a request or an offer, which shows as a count in the app. [NOTES.md](NOTES.md) has all the rules.

## An example

You need Stet, and Node 22.15 or later. Start the server in this folder, and open http://127.0.0.1:8081 once it says so. The first build takes a minute or two, and what you enter is saved in data/.

    stet run --watch

1. **Start an order.** Press "Create an account", fill it in for Ann with any address, and press "Join". No mail is sent, so copy the code that the terminal prints after "Your code to join", and press "Join" again. Name the order `Fall steer` and your household `Okafors`, and press "Start the order".
2. **Set the shares.** Press "Set the shares", and give the Okafors `3` parts. Press "Add a household", name it `Lees`, leave it with 1 part, and save. The two cards say 75% and 25%.
3. **List the packages.** Under Freezer, press "Add packages". Add the cut `Ribeye` with the weights `1.5 1.5 2 3`, and then `Ground beef` with `12x1`, which is twelve packages of a pound. Press "Done". The freezer has "16 packages, 20.00 lb".
4. **Invite a household.** Under Households, press "New invitation link" on the Lees' card, copy the link, and press "Done". Open the link in a private window, create an account for Bo with another address, and press "Join Lees". He has "5.00 lb left", which is 2.00 lb of steak and 3.00 lb of ground.
5. **Take a package.** As Bo, go to Freezer and press "Take" beside #1 Ribeye. He now has 0.50 lb of steak left, so #2 says "1.00 lb over", and he can only ask for it.
6. **Trade.** As Bo, go to Trades and press "Offer a trade". Trade with the Okafors, give `2` lb of Ground, get `1` lb of Steak, and send the offer. As Ann, go to Trades, and press "Accept" and then "Make the trade".

Bo can now take #2, and the Share screen shows what everyone has left.

| Household | Steak | Ground | In all |
|-|-|-|-|
| Okafors | 5.00 lb | 11.00 lb | 16.00 lb |
| Lees | 1.50 lb | 1.00 lb | 2.50 lb |

An organizer can also give the prized cuts a class of their own, under Classes on the Share screen, even after the taking has begun. If a cut was misspelled, "Rename this cut", in a package's menu, corrects all of its packages that are still in the freezer.

## Known faults

- Packages that are ticked while a take is being saved lose their ticks.
- "Correct the label" closes if its row moves to another page.
- A form for asking opens again by itself if its package is taken and put back.

## What's proved

The proofs are about the server, and about calls that return. They trust Stet's store, and that signing in finds the right account, and they can't tell if one person has two accounts. The main ones follow, and the next section has their exceptions.

**Every change keeps these rules,** including any kind of change that's added later, apart from deleting an order (src/state.stet lists them all).

- A package that has been taken can't be taken again, changed or removed until it's put back. Only its household or an organizer can record the take or put it back, and after an hour only an organizer can.
- A trade takes two different people, one in each household. Its terms never change, and its answer is final.
- Only an organizer changes the shares, the classes or the list, makes invitation links, or answers requests. Someone gets into an order only by starting it, or by joining a household whose link is still good.
- A change of classes alters no label, take, request or trade. If it moves a package into or out of a class that an open offer names, that offer is never accepted.
- Each change to a share, a class, a member, a package, a request or a trade adds a line to the activity, with its true author and time, and no line ever changes.

**These limits are checked on every call,** and the proof is that the check is never skipped.

- No take leaves a household over its share of that class, or over its total, unless an organizer approves.
- Nobody trades away more than they have left. No trade leaves a side with more left of what it gets than the freezer holds, or over its total if it gives more pounds than it gets.
- No change of classes, and no renaming of a cut, lowers what a household is owed in a class to less than nothing.

**The arithmetic holds** for any order that those rules allow (src/fairness.stet and share/class_list.stet).

- Every package counts in exactly one class, and each share is within a hundredth of a pound of the household's exact fraction of that class.
- An agreed trade moves exactly its terms, and never changes the total owed in a class. What the households have left in a class adds up to what's in the freezer, where being over counts as less than nothing.

**Two more hold for today's calls,** and a new call would need a claim of its own.

- A stranger who names an order by its id gets the same refusal, whatever is in it and whether or not it exists (src/privacy.stet).
- A renaming gives the new name to every package of that cut that's still in the freezer, and changes nothing else about any package. One that's refused changes nothing (src/renaming.stet).

## What's only tested

The proofs stop short in these places, and tests cover them instead.

- They don't show that what's allowed succeeds, or that a request lapses when its package changes. For that, src/tally.tests compares the server with a plain model after each of 60 generated steps.
- They don't show that no package or trade is read twice when a balance is worked out.
- They don't show which spellings count as the same cut, or how the spaces in a name are tidied.
- They don't cover a stranger who asks for an invitation link, or what an outsider could learn from other replies. How long a reply takes is neither proved nor tested.
- They don't cover the limits on how much is saved, such as the one on a day's changes, or a renaming that's refused for going over that.
- They don't cover the page, including the figures that it shows and which packages it says fit, or the wording of the activity, or the accounts. The phone in the tests is Chromium's emulation of one.

The tests also try screens that are out of date, people who act at once, lost replies, crashes and restarts. Two things are checked only as the server runs: that only staff set someone else's name, and that the rows which another release saved belong to their orders.

    stet prove --thorough             # proves the claims
    stet test --thorough --scripts    # runs the tests and tries the built server, which needs Python 3

## Finding your way

src/ is the server. Start with records.stet for the data, ledger.stet for the arithmetic, and access.stet for who may do what. site/src/ is the page, and share/ has what both use, such as class_list.stet, which says what a package counts in. Most scenes begin from one of the four orders in src/fixtures.tests, and src/readme.tests plays the example above. [AGENTS.md](AGENTS.md) says what a change has to keep to.

The page uses Stet's look, data tables, dialogs, menus, tabs, toasts, combobox and icons. It leaves the data table's own row selection, which ends at each search, because people look up one package after another and then take them together. It also leaves MultiSelect's `allows_custom`, which would end a cut's name at a comma. Stet has no part for charts, so the steer is drawn by hand.

## Putting it online

Anyone can create an account, with a code that's mailed to them, unless share/joining.stet says otherwise. The site needs no admin. If it has some, they manage accounts at /people, and can demote or disable each other.

For a hosting service, run `stet release --verify --target x86_64-linux-gnu` and then `stet deploy docker`, which adds a Dockerfile and out/backup. Ship everything in out/, and give it these settings. `stet doc DEPLOY BACKUPS` has the rest.
- HOST=0.0.0.0 serves other machines, and PORT is 8080 by default. HOSTS lists the names that people call it by, separated by commas, such as notes.example.com or a router's nas.lan or nas.fritz.box. The server refuses any other, apart from an address or a local name such as localhost.
- STET_BEHIND_PROXY=https says that a proxy in front of it handles TLS. With no proxy, as on a local network, set it to `none`. Passwords and cookies then travel unencrypted.
- DATA is the folder that it saves in, which has to be on a disk that lasts. After the first start, set DATA_THERE=1, so that it won't start empty if that disk is missing. Back it up with `out/backup --from FOLDER --to NEW_FOLDER`, and never with cp.
- ADMIN_EMAIL and ADMIN_PASSWORD add an admin. Use an address that's yours, since its mail can reset the password. If no admin can sign in, a new address adds another.
- SMTP is the mail relay's HOST:PORT, and SMTP_LOGIN is user:password@HOST if it needs a login. MAIL_FROM is the sender's address, and SITE_URL is where a mail's links lead. Without SMTP the built server starts, but nobody can create an account.
