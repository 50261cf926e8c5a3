# Our Share of the Steer

A shared freezer list for households that bought beef together. Each household is owed its share of every class, so nobody ends up with all the ground beef and none of the ribeyes.

Whoever starts an order is its organizer. They enter the shares, list the packages, and send each household an invitation link. Members see what they have left and which packages fit, record what they take, ask for a package that doesn't fit, and trade one class for another. [NOTES.md](NOTES.md) has the rules, and the questions that the brief left open.

## Starting it

    stet run --watch                  # serves it at http://127.0.0.1:8081
    stet prove --thorough             # proves the rules
    stet test --thorough --scripts    # runs the tests, and tries the built server

These need Node 22.15 or later, and one script needs Python 3. Create an account with any address, and `stet run` prints the code that it would have mailed.

## What's proved

These hold for every mutation, including any that's added later (src/state.stet and src/rules.stet). Deleting an order is the one way past them, since all of its rows go with it.

- A package that has been taken can't be taken again, changed or removed until it's put back.
- A take never leaves a household over its share of that class, unless an organizer approves it. That's checked on every call, and the proof is that no mutation skips the check.
- Only a household's own members, or an organizer, can take for it or put its package back. After an hour, only an organizer can put it back.
- A trade is offered by someone in one household, and can only be accepted by someone else in the other, when both sides have that much left. Its terms never change, and its answer is final.
- Only an organizer changes the shares or the list, makes invitation links, or answers a request. Only one who is alone in an order can delete it.
- Each change to a share, a package or a trade adds a line to the activity, under its author's name, and no line ever changes. What the line says is only tested.

These hold for any households, packages and trades (src/fairness.stet). The first two assume that each take and trade is by households in the order, which is checked on every change.

- However many trades there are, the total owed in a class is exactly that class's weight.
- What the households have left in a class adds up to what's in the freezer, where being over counts as less than nothing.
- Each share is within a hundredth of a pound of the household's exact fraction.

The compiler also checks that an order's details, packages, requests, trades and activity can only be opened through a membership, an invitation or the rules (src/main.stet). The proofs are about calls that return, and trust Stet's store.

## What's only tested

- That the right rows are gathered to work out a balance, and that what's allowed does succeed. One test compares the server with a plain tally, on generated steps.
- That strangers, the site's admins and people who were removed learn nothing of an order, and that joining one takes a link's code.
- Who may make or withdraw a request, and who may decline or withdraw an offer.
- Screens that are out of date, people who act at once, lost replies, crashes and restarts.
- Everything on the page, and the accounts.

## Finding your way

src/ is the server. Start with records.stet for the data, ledger.stet for the arithmetic, and access.stet for who may do what. site/src/ is the page, and share/ has what both use. Most scenes begin from the order in src/fixtures.tests.

The page uses Stet's look, data tables, dialogs, menus, tabs, toasts, combobox and icons. It leaves the data table's own row selection, which ends at each search, because people look up one package after another and then take them together. Stet has no part for charts, so the steer is drawn by hand.

Nobody is sent mail about a request or an offer. It shows as a count in the app.

## Putting it online
Anyone can create an account, with a code that's mailed to them, unless share/joining.stet says otherwise. The site needs no admin. If it has some, they manage accounts at /people, and can demote or disable each other.

For a hosting service, run `stet release --verify --target x86_64-linux-gnu` and then `stet deploy docker`, which adds a Dockerfile and out/backup. Ship everything in out/, and give it these settings. `stet doc DEPLOY BACKUPS` has the rest.
- HOST=0.0.0.0 serves other machines, and PORT is 8080 by default. HOSTS lists the names that people call it by, separated by commas, such as notes.example.com or a router's nas.lan or nas.fritz.box. The server refuses any other, apart from an address or a local name such as localhost.
- STET_BEHIND_PROXY=https says that a proxy in front of it handles TLS. With no proxy, as on a local network, set it to `none`. Passwords and cookies then travel unencrypted.
- DATA is the folder that it saves in, which has to be on a disk that lasts. After the first start, set DATA_THERE=1, so that it won't start empty if that disk is missing. Back it up with `out/backup --from FOLDER --to NEW_FOLDER`, and never with cp.
- ADMIN_EMAIL and ADMIN_PASSWORD add an admin. Use an address that's yours, since its mail can reset the password. If no admin can sign in, a new address adds another.
- SMTP is the mail relay's HOST:PORT, and SMTP_LOGIN is user:password@HOST if it needs a login. MAIL_FROM is the sender's address, and SITE_URL is where a mail's links lead. Without SMTP the built server starts, but nobody can create an account.
