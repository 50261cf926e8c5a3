# Notes

## Open questions

None. Those that the owner has decided are under "Decided by the owner", below.

## Rules that always hold

An *order* is one bulk purchase. Whoever starts it is its first *organizer*. Each person in it is a
*member* of one *household*. A household's *total* is what it has left in all classes, added up,
where being over counts as less than nothing. What it's *owed* in a class is its share, counting
its trades. An order has six *standard* classes, and may have classes of its *own*.

| Who | May see | May do |
|-|-|-|
| A visitor | Nothing | Create an account, and sign in |
| Anyone signed in | The names of the order and the household that an invitation of theirs is to | Start an order, and join one by an invitation |
| A member | All of their order, apart from email addresses | For their own household: take packages, ask for those that don't fit, and offer and answer trades |
| An organizer | The same | Also set shares and classes, list packages, invite and remove people, answer requests, and record or undo any household's take |
| The site's staff and admins | Each account's name and address, and no order that they aren't in | Invite and disable accounts |

1. A package is taken only once. Until it's put back, nobody else can take it, and it can't be
   changed or removed.
2. A household takes a package only if it fits both what they have left in its class and their
   total, or an organizer approves.
3. Only its own members or an organizer can record that a household took something. A take names
   whoever recorded it, or if it was approved, whoever asked.
4. A household can put a package back only within an hour. After that it takes an organizer.
5. A trade counts only once someone in each of the two households has agreed to it, and those are
   two different people. An organizer can't agree for another household.
6. A trade's terms never change, and its answer is final. Only the household that offered it can
   withdraw it, and only the other can decline it.
7. Nobody trades away more than they have left, in one trade or in several at once.
8. An agreed trade moves exactly its terms, and never changes the total owed in any class.
9. In every class, what the households have left adds up to exactly what's in the freezer.
10. Only an organizer sets shares and classes, lists packages, invites people and answers requests.
11. Nobody sees or changes an order that they aren't in, and nobody gets in without an invitation.
    Not even an organizer can add someone, or move them to another household.
12. Every change to a share, a class, a member, a package, a request or a trade is in the activity,
    under the name of whoever made it, and the activity is never rewritten.
13. An order always has an organizer, and is deleted only by one who is the last person in it.
14. Only its own members or an organizer can make or withdraw a household's request. Once a request
    has been answered or withdrawn, or has lapsed, it never changes.
15. A package keeps its number, and a number is never used again.
16. An offer can be accepted, or a request approved, only while whoever made it could still make it.
    It can still be declined or withdrawn.
17. No trade leaves a household with more left of what it gets than the freezer holds.
18. No trade in which a household gives more pounds than it gets leaves it over its total.
19. Nothing offered or asked for by a disabled account goes through, and its links let nobody in.
20. Every package, taken or not, counts in exactly one class. That's the one that names its cut if
    any does, or else the one that it's listed under.
21. A change of classes never alters who took what, a request or a trade's terms.
22. No change of classes lowers what a household is owed in a class to less than nothing.
23. Once a change of classes has moved a package into or out of a class that an open offer names,
    that offer is never accepted. It can still be declined or withdrawn.
24. A class can't be removed while an open offer or an agreed trade names it.
25. Renaming a cut never changes a package's number, its weight or what it's listed under, nor any
    package of another cut.
26. A renaming that's refused changes nothing.
27. No renaming lowers what a household is owed in a class to less than nothing.
28. Newly entered cuts that differ only in the kind or number of spaces between their words are the
    same cut.
29. An order that's already saved keeps every household's figures under a new release.

## Other rules

- Weights are in pounds, to a hundredth. A share is a number of parts, so 2, 1 and 1 are a half and
  two quarters. A hundredth that doesn't divide goes to the household that rounding cost the most,
  or else to the one that was added first.
- The standard classes are steak, roast, ribs and brisket, stew, ground, and bones and organs. Every
  package is listed under one of them, and the forms for listing and correcting say where it will
  count.
- An order can have ten classes of its own, each with a name of up to 20 characters and from 1 to 20
  cuts, which needn't be listed yet. Their cards come after the six, in the order that they were
  added, and each keeps its color until it's removed.
- Classes' names and cuts are compared whole, ignoring capitals and spaces at either end. No two
  classes have the same name or the same cut, and a cut that's entered twice counts once. A standard
  class has both of the names that the screens use for it, such as "Ground" and "ground beef".
- When a cut's name is entered, for a package, a renaming or a class, it loses any spaces at either
  end, and each run inside it becomes one ordinary space. It then has from 1 to 40 characters, and
  the forms go by that name. A space is any of Unicode's, including tabs, line breaks and no-break
  spaces, but not the zero-width U+200B. Any of them also separates weights.
- A name that was saved with other spaces stays as it is, and is a different cut from the one with
  single spaces. It's kept when the rest of its label or its class is changed. To mend it, rename
  the cut, and in a class enter it again.
- A comma, or any other punctuation, is part of a cut's name. A class's confirmation, and a line of
  the activity about a class or a renaming, put each cut in curly quotes, and show any that are
  inside it as straight ones. In a class's form, Enter or leaving the field ends a cut.
- Before a class is added, changed or removed, the organizer sees what each household would have
  left in each class where anyone's share or takes would change. Saving is refused if those figures
  are different by then, or if someone else has changed that class.
- A change of classes can leave a household over, and waiting requests go on waiting. If a household
  is already owed less than nothing in a class, a change of classes or a renaming is refused only if
  it lowers that further. The refusal names the household and the class. Correcting or removing a
  package is never refused for that.
- Offers and trades show a class by its present name, or by its last if it has been removed. A line
  of the activity keeps the name that it was written with.
- A new package is listed under the class that the organizer chose, or else the usual one if its
  whole name is that of a well-known cut.
- An organizer can rename a cut on all of its packages that are in the freezer, whatever they're
  listed under. They're matched as a class's cuts are. Other packages may have the new name already.
- Before a renaming, the form says how many packages will change. If any would move, it says which
  class they'd leave and where they'd count, and otherwise which of the order's own classes they're
  in, if any. It stays for the cut that it was opened on. Saving renames the packages that have that
  cut by then, and is refused if none in the freezer has.
- A renaming corrects each package that doesn't have exactly the new name, and changes no class's
  cuts. It adds one line to the activity, with their numbers, the new name, and the old one as the
  first of them spelled it. If none would change, it adds no line.
- Shares are worked out from all the packages listed, taken or not. So changing a share or the list
  changes what everyone has left, and can leave a household over its share.
- A household has one invitation link at a time, which any number of people can use for 14 days.
  To change households, someone has to be removed and invited again.
- An organizer can promote, demote or remove anyone but themselves. Demoting or removing someone
  ends all of the order's invitation links.
- A disabled account keeps its place in its orders. Its offers and requests say why they're stuck,
  and can be declined or withdrawn, and its links answer as expired ones. Enabling it makes them all
  work again, if they otherwise would. A link from before links named their maker works until it
  expires.
- An order has up to 24 households and 2,000 packages, each of up to 50 lb. Packages are numbered as
  they're listed.
- A person can make 5,000 changes a day (UTC), across all their orders. One that lists, renames,
  takes, puts back or removes several packages counts once for each. Making a link and deleting an
  order don't count, and a restart of the server begins the count again.
- Up to 100 packages can be taken or removed at once. They have to fit together, or none is taken.
- After a take, Undo is offered for ten seconds, and says what it put back. For two seconds after a
  tap, another within a finger's width of it presses no button in a message, such as Undo. While
  packages are ticked, messages are at the top of the screen, clear of the button that takes them.
- Names, notes and directions wrap, inside a word if they must. Only a field, a select and the
  order's name in the header keep to one line. A message, or the list of ticked packages, scrolls
  once it's a fifth of the screen high.
- Wherever a screen says that packages fit, they fit both their class and the total. A package's
  badge gives the larger of the two excesses. The share screen says why, whenever a household is
  over in one class and has some left in another.
- A household that's over its total can still make a trade in which it loses no weight.
- A request, and its approval's line in the activity, say how far over the package puts the
  household, in its class and in its total.
- Approving a request takes the package for that household there and then. A request lapses if its
  package is taken, corrected or removed first. A household can have ten requests waiting.
- A trade is between two different classes, at whatever rate the households like. An offer holds
  nothing back and doesn't expire. A household can have ten offers open.
- A trade is judged when it's offered, and again when it's accepted. An open offer that can't be
  accepted says why. Any open offer says how short the freezer is in each of its two classes, which
  is what the households that are over there are over by, added up.
- Every waiting request, open offer and agreed trade is listed. So are the 30 requests, and the 30
  declined or withdrawn offers, that were settled last. What's settled is listed latest first, and
  what an earlier release settled comes after the rest, by when it was made.
- A household can't be removed while it has members, packages, a waiting request, or a trade that's
  open or agreed.

### Decided by the owner

- The hour to put a package back needs no confirmation. It can then be taken again, and both the
  take and the putting back stay in the activity.
- An organizer may approve their own household's request. Everyone sees who approved it.
- A request doesn't hold its package. Otherwise a household that's over its share could keep one
  from a household that's owed it.
- A share is a fraction of every class. A household that wants a different mix trades for it.
- If an approval leaves too little for the others, they're still owed as much. The app doesn't
  settle that, but a trade with the household that's over can.
- An agreed trade stands in full if beef spoils. So its giver can be over without having taken
  anything, and the others are then owed more than there is.
- Organizers are trusted with the invitation links, though one could join another household with a
  second account and agree to a trade there. The activity shows who joins and who agrees, but only
  by a name that they chose.
- Anyone may sign up. The daily limit on changes is for each account, and there's none on the total.
- An order whose only organizer is disabled waits until they're enabled.
- A taken package keeps its name when its cut is renamed, and so the class that it counts in. To mend
  one, put it back, rename it and record the take again, or add the misspelled cut to the class. The
  other rules for renaming, above, stand too.
- An offer outlasts a renaming, since it's judged again when it's accepted.
- An organizer may remove everyone and delete the order, but can't end other households' offers.
- Changing the shares needs no preview, and demoting someone needs no warning.
