# Notes

## Open questions

None.

## Rules that always hold

An *order* is one bulk purchase. Whoever starts it is its first *organizer*. Each person in it is a
*member* of one *household*. What a household is *owed* in a class is its share, counting its
trades. Its *total* is what it has left in all classes, added up, where being over counts as less
than nothing. An order has six *standard* classes, and may have classes of its *own*.

| Who | May see | May do |
|-|-|-|
| A visitor | Nothing | Create an account, and sign in |
| Anyone signed in | The names of the order and the household that an invitation of theirs is to | Start an order, and join one by an invitation |
| A member | All of their order, apart from email addresses | For their own household: take packages, ask for those that don't fit, and offer and answer trades |
| An organizer | The same | Also set shares and classes, list packages, invite and remove people, answer requests, and record or undo any household's take |
| The site's staff and admins | Each account's name and address, and no order that they aren't in | Invite and disable accounts |

### People

1. Nobody sees or changes an order that they aren't in, and nobody gets in without an invitation.
   Not even an organizer can add someone, or move them to another household.
2. Only an organizer sets shares and classes, lists packages, invites people and answers requests.
3. An order always has an organizer, and is deleted only by one who is the last person in it.
4. An offer can be accepted, or a request approved, only while whoever made it could still make it,
   and so not while their account is disabled. It can still be declined or withdrawn. A disabled
   account's links let nobody in.
5. Every change to a share, a class, a member, a package, a request or a trade is in the activity,
   under the name of whoever made it, and the activity is never rewritten.

### Taking and asking

6. A package is taken only once. Until it's put back, nobody else can take it, and it can't be
   changed or removed.
7. A package keeps its number, and a number is never used again.
8. A household takes a package only if it fits both what they have left in its class and their
   total, or an organizer approves.
9. Only its own members or an organizer can record a household's take, or make or withdraw its
   request. A take names whoever recorded it, or if it was approved, whoever asked.
10. A household can put a package back only within an hour. After that it takes an organizer.
11. Once a request has been answered or withdrawn, or has lapsed, it never changes.

### Trading

12. A trade counts only once someone in each of the two households has agreed to it, and those are
    two different people. Only the household that offered it can withdraw it, and only the other can
    decline it. An organizer can do none of that for another household.
13. A trade's terms never change, and its answer is final.
14. An agreed trade moves exactly its terms, and never changes the total owed in any class.
15. Nobody trades away more than they have left, in one trade or in several at once.
16. No trade leaves a household with more left of what it gets than the freezer holds, or over its
    total if it gives more pounds than it gets.

### Classes and cuts

17. Every package, taken or not, counts in exactly one class. That's the one that names its cut if
    any does, or else the one that it's listed under.
18. In every class, what the households have left adds up to exactly what's in the freezer.
19. A change of classes never alters who took what, a request or a trade's terms.
20. No change of classes, and no renaming of a cut, lowers what a household is owed in a class to
    less than nothing.
21. Once a change of classes has moved a package into or out of a class that an open offer names,
    that offer is never accepted. It can still be declined or withdrawn.
22. A class can't be removed while an open offer or an agreed trade names it.
23. Renaming a cut never changes a package's number, its weight or what it's listed under, nor any
    package of another cut. A renaming that's refused changes nothing.
24. Newly entered cuts that differ only in the kind or number of spaces between their words are the
    same cut.
25. An order that's already saved keeps every household's figures under a new release.

## Other rules

### People

- A household has one invitation link at a time, which any number of people can use for 14 days.
  To change households, someone has to be removed and invited again.
- Organizers are trusted with the links, though one could join another household with a second
  account and agree to a trade there. The activity shows who joins and who agrees, but only by a
  name that they chose.
- An organizer can promote, demote or remove anyone but themselves, and so can remove everyone else
  and delete the order. Demoting or removing someone ends all of the order's links. Demoting gives no
  warning of that.
- A disabled account keeps its place in its orders, and an order whose only organizer is disabled
  waits for them. The account's offers and requests say why they're stuck, and its links answer as
  expired ones. Enabling it makes them all work again, if they otherwise would. A link from before
  links named their maker works until it expires.
- A household can't be removed while it has members, packages, a waiting request, or a trade that's
  open or agreed.

### Shares and packages

- A share is the same fraction of every class, so a household that wants another mix trades for it.
  It's entered as a number of parts. Weights are in pounds, to a hundredth, and a hundredth that
  doesn't divide goes to the household that rounding cost the most, or else to the one that was
  added first.
- Shares are worked out from all the packages listed, taken or not. So changing a share, or listing,
  correcting or removing a package, changes what everyone has left, with no preview. It can leave a
  household over, or owed less than nothing, and is never refused for that.
- The standard classes are steak, roast, ribs and brisket, stew, ground, and bones and organs. Every
  package is listed under one of them. That's the one that the organizer chose, or else the usual one
  if its whole name is that of a well-known cut. The forms for listing and correcting say where it
  will count. Packages are numbered as they're listed.

### Cuts' names

- Cuts, like classes' names, are compared whole, ignoring capitals and spaces at either end. A comma,
  or any other punctuation, is part of a cut's name.
- A cut's name that's entered, for a package, a renaming or a class, loses any spaces at either end,
  and each run inside it becomes one ordinary space. The forms go by that name. A space is any of
  Unicode's, including tabs, line breaks and no-break spaces, but not the zero-width U+200B, and any
  of them also separates weights. A name that was saved with other spaces is a different cut, and is
  kept when the rest of its label or its class is changed. To mend it, rename the cut, and in a class
  enter it again.
- A class's confirmation, and a line of the activity about a class or a renaming, put each cut in
  curly quotes, and show any that are inside it as straight ones.

### Classes

- No two classes have the same name or the same cut. A standard class has both of the names that the
  screens use for it, such as "Ground" and "ground beef".
- A class's cuts needn't be listed yet. In its form, Enter or leaving the field ends a cut, and one
  that's entered twice counts once.
- The cards of an order's own classes come after the six, in the order that they were added, and each
  keeps its color until it's removed.
- Before a class is added, changed or removed, the organizer sees what each household would have
  left in each class where anyone's share or takes would change. Saving is refused if those figures
  are different by then, or if someone else has changed that class.
- A change of classes can leave a household over, and waiting requests go on waiting. If a household
  is already owed less than nothing in a class, a change of classes or a renaming is refused only if
  it lowers that further. The refusal names the household and the class.
- Offers and trades show a class by its present name, or by its last if it has been removed. A line
  of the activity keeps the name that it was written with.

### Renaming a cut

- A renaming corrects each package of the cut that's in the freezer and doesn't have exactly the new
  name, whatever it's listed under. Other packages may have that name already. It changes no class's
  cuts, and ends no offer.
- A taken package keeps its name, and so the class that it counts in. To mend one, put it back,
  rename it and record the take again, or add the misspelled cut to the class.
- The form says how many packages will change. If any would move, it says which class they'd leave
  and where they'd count, and otherwise which of the order's own classes they're in, if any. It stays
  for the cut that it was opened on. Saving renames the packages that have that cut by then, and is
  refused if none in the freezer has.
- A renaming adds one line to the activity, with the packages' numbers, the new name, and the old one
  as the first of them spelled it. If none would change, it adds no line.

### Taking and asking

- Packages that are taken at once have to fit together, or none is taken.
- Wherever a screen says that packages fit, they fit both their class and the total. A package's
  badge gives the larger of the two excesses. The share screen says why, whenever a household is
  over in one class and has some left in another.
- Putting a package back needs nobody else's confirmation. It can then be taken again, and both the
  take and the putting back stay in the activity.
- A request doesn't hold its package, or a household that's over could keep one from a household
  that's owed it. It lapses if the package is taken, corrected or removed first.
- Approving a request takes the package for that household there and then. An organizer may approve
  their own household's, and everyone sees who approved it.
- A request, and its approval's line in the activity, say how far over the package puts the
  household, in its class and in its total.
- If an approval leaves too little for the others, they're still owed as much. The app doesn't
  settle that, but a trade with the household that's over can.

### Trading

- A trade is between two different classes, at whatever rate the households like. A household that's
  over its total can still make one in which it loses no weight.
- An offer holds nothing back and doesn't expire. It's judged when it's made, and again when it's
  accepted, and one that can't be accepted says why. Any open offer says how short the freezer is in
  each of its two classes, which is what the households that are over there are over by, added up.
- An agreed trade stands in full if beef spoils. So its giver can be over without having taken
  anything, and the others are then owed more than there is.

### Screens

- After a take, Undo is offered for ten seconds, and says what it put back. For two seconds after a
  tap, another within a finger's width of it presses no button in a message, such as Undo. While
  packages are ticked, messages are at the top of the screen, clear of the button that takes them.
- Names, notes and directions wrap, inside a word if they must. Only a field, a select and the
  order's name in the header keep to one line. A message, or the list of ticked packages, scrolls
  once it's a fifth of the screen high.
- Every waiting request, open offer and agreed trade is listed. So are the 30 requests, and the 30
  declined or withdrawn offers, that were settled last. What's settled is listed latest first, and
  what an earlier release settled comes after the rest, by when it was made.

### Limits

- An order has up to 24 households, and 2,000 packages of up to 50 lb each. Up to 100 packages can be
  taken or removed at once.
- An order has up to ten classes of its own, each with a name of up to 20 characters and from 1 to 20
  cuts. A cut's name has from 1 to 40 characters, as it's saved.
- A household can have ten requests waiting, and ten offers open.
- An account can make 5,000 changes a day (UTC), across all its orders, and there's no limit on all
  the accounts together. A change that lists, renames, takes, puts back or removes several packages
  counts once for each. Making a link and deleting an order don't count, and a restart of the server
  begins the count again.
