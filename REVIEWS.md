# Reviews

## 2027-01-08, at 33db38f

I read the server and the page, and tried the built program over HTTP and in Chromium, at a desktop's
size and a phone's. That covered strangers and members at an organizer's calls, a repeated call,
three takes at once, restarts, forms that were out of date, double clicks and taps, odd weights and
names, the tables' filters, and a renaming that goes over the day's limit. The largest order had 24
households, 2,000 packages, ten classes, 490 trades and 240 requests, and its lists each took 5 ms
or less. A stranger's refusal took as long whether or not the order existed. I found no fault in
the server's arithmetic or in who may do what. The three bugs are all on the page.

Unless it says otherwise, each case starts from the order in the renaming ticket. A, B and C are
equal households, and Ann is the organizer. #1–3 are Ribye of 2 lb, #4–6 are Filet of 1 lb, and
#7–15 are Round steak of 2 lb, all under steak. #16–33 are 1 lb of ground beef each. Prime is for
Ribeye and Filet.

### Bugs

**1. On a phone, tapping "Take these" twice undoes the take.**

- Input: in Chromium at 390 × 800, with touch, Bo opens the freezer filtered to Ground. He ticks #16
  and #17, taps "Take these", and taps the same spot again 0.45 s later. It's the same at 0.7 s and
  1.2 s, though not at 0.3 s or less.
- Right answer: B has both packages, as after one tap. Bo meant to take them, and is carrying them
  home. A second tap on a row's own Take button, 0.25 s later, does no harm.
- What it did: Undo appeared where "Take these" had been, and got the second tap. The activity reads
  "bo took 2 packages", and then "bo put back 2 packages". No message said so. Both are listed as
  in the freezer again, and don't count against B.
- Also: if Bo takes #16 by its own button, and then ticks #17 and #18 while Undo is offered, that
  message hides all of "Take these". A tap there put #16 back, and took nothing.

**2. A cut with a comma in its name is saved as two other cuts when it's typed into a class.**

- Input: a new order with A, B and C, which has #1–3 "Ribeye, bone-in" of 2 lb, three Filets of 1 lb
  and nine Round steaks of 2 lb, all under steak. Ann adds the class Prime, types `Filet` and Enter,
  types `Ribeye, bone-in` and Enter, looks at the figures, and saves.
- Right answer: each household has 3 lb of Prime and 6 lb of steak. The name is allowed, it's listed
  in the order, and NOTES.md says that cuts are compared whole. Picking it from the suggestions,
  before reaching the comma, does keep it whole.
- What it did: Prime was saved for "Filet", "Ribeye" and "bone-in". Each household has 1 lb of Prime
  and 8 lb of steak, and Bo then took all three ribeyes with no approval. The field and the class's
  card show three cuts, but the page that Ann confirms says "Prime will be for Filet, Ribeye,
  bone-in", just as it would for the right ones. So does the activity.

**3. A form for asking opens again by itself.** This one harms no data.

- Input: with #1–3 spelled Ribeye, Bo takes #2, and presses Ask on #1. Cy takes #1, and Bo's form
  vanishes. Bo stays on the freezer's screen, and Cy puts #1 back.
- Right answer: the form stays closed until Bo presses Ask again.
- What it did: "Ask for #1 Ribeye" opened over his screen, though he had pressed nothing.

### For the owner to decide

These are all deliberate, or named in README.md or NOTES.md, but each could hurt someone.

1. **Should a renaming reach packages that have been taken?** This is the open question in NOTES.md.
   B takes #1 and #2, and Ann renames Ribye to Ribeye. Only #3 moves into Prime, so B, who has two of
   the three ribeyes, is still owed 1.67 lb of it, and could take a filet too. Had all three moved,
   B would be 1 lb over, and A and C would each be owed 3 lb in place of about 1.67. The form says
   that taken packages keep their name, but not what that does to the shares.
2. **Should the form warn when a renaming takes a cut out of its class?** With #1–3 spelled Ribeye,
   B trades 3 lb of Prime to C for 6 lb of ground. Ann renames Ribeye to "Rib eye", and the form
   says only "3 packages will change." The ribeyes now count as plain steak. B is 2 lb over in Prime
   without having taken anything, and C is owed 4 lb of it, where the freezer holds 3. A change of
   classes shows the figures first, and rule 22 would refuse this one. The ticket asks for the same
   effect as correcting, which has neither check.
3. **Should an offer outlast a renaming that changes what its class holds?** B offers C 1 lb of Prime
   for 3 lb of ground. Ann renames Filet to Tenderloin, and Round steak to Filet. Prime now holds
   just the round steaks, yet the offer shows no warning, and C can accept it. Rule 23 would end it
   after a change of classes. The ticket's fourth case asks for offers to stand.
4. **Should an organizer be able to delete an order that others were using?** Only its last member
   can delete it, but Ann can remove Bo and Cy without their consent, and then do so. All its takes
   and activity go, while there's still beef in the freezer, and Bo is told only that he isn't in it.

## 2027-01-08, at 57a3799

The code is the same as in the review above, so its bugs and questions still stand. I looked where
it hadn't, with the built program over HTTP and in Chromium. These all held up:

- Saved data: upgrading from the builds at 38e008b, 97c55de and 081f4b4, with takes, trades, offers,
  a request and a link in place, and then going back and forward again. A second server on the same
  folder is refused, as is a journal that's empty or has a flipped bit. One that's cut short starts
  from what's left, and logs that.
- The network: a take while offline, a restart under an open page, and lost replies to making a link
  and to adding packages. Those were added once, even when Ann pressed Add again after a restart.
- People: signing up from a link, an address that's taken or invited, a session that ends, being
  removed with a screen open and joining again, and two organizers in the shares form.
- The page: rows and cards that move just before a press, odd numbers in shares and offers, going
  back from one order to another, searching, odd households' names, and paging through the activity.

I found no wrong figure, no lost saved data and no fault in who may do what. The four bugs are all on
the page, and none is grave. Cases start from the order above, with #1–3 spelled Ribeye, unless they
say otherwise. A phone is Chromium's emulation of one, at 390 × 800 with touch.

### Bugs

**4. On a phone, a long link in the directions or in a note pushes the navigation off the screen.**

- Input: Ann sets "Where the freezer is" to
  `https://www.google.com/maps/place/12+Maple+St/@40.7127753,-74.0059728,17z`, and opens the share
  screen on a phone.
- Right answer: the screen fits the phone, with the navigation along the bottom, as it does for "In
  our garage." A link to a map is an ordinary thing to put there, and is well within 300 characters.
- What it did: the page became 627 px wide, and the order's first screen opened with no navigation
  in sight. It was 1,231 px down, and took a swipe to find. "Edit the order" opened with its buttons
  nearly all below the screen's edge.
- Also: any member can do this to everyone's Trades or Requests screen, with the note
  `https://www.example.com/recipes/2027/reverse_seared_ribeye_with_garlic_butter`. When Cy pressed
  Accept on such an offer, the confirmation's terms and "Make the trade" ran off the right edge.

**5. On a phone, the list of ticked packages grows until it covers the ones still to tick.**

- Input: a new order with A, B and C, and `180x1` of Ground beef. On a phone, Bo collects B's 60 lb
  by ticking #1, #4, #7 and every third one after that, a page at a time.
- Right answer: he can tick all 60. They fit, and NOTES.md allows 100 at once.
- What it did: the bar with "Take these" covered over half of the screen after 30 ticks. After 51 it
  filled the space between the header and the navigation. No scrolling then uncovered the search
  field, or the boxes for #154, #157 and #178, so he could take only 57 in that go. At 390 × 664 the
  first box was out of reach after 42 ticks.

**6. Packages that are ticked while a take is being saved lose their ticks.**

- Input: with 2 s of latency, Bo ticks #7, presses "Take it", and ticks #8 and #9 before the reply.
- Right answer: #7 is taken, and #8 and #9 stay ticked, since he neither took nor cleared them.
- What it did: the bar read "3 packages (6.00 lb): Round steak #7–9", and then went away with all
  the ticks. Only #7 was taken. The message named #7, and said nothing of the other two.

**7. "Correct the label" closes when someone else puts back a different package.**

- Input: Bo takes #16. Ann opens "Correct the label" on #26, the last row of the first page, and
  types the name `Sliders`. Bo puts #16 back.
- Right answer: her form stays open. #26 hasn't changed, and is still in the freezer.
- What it did: #26 moved to the second page, and the form closed unsaved. A notice did quote what
  she had typed, but she has to find the package and begin again.

### For the owner to decide

These follow from README.md or NOTES.md, but each could hurt someone.

5. **Should a change of shares show what it will leave?** B trades 3 lb of Prime to C for 6 lb of
   ground. Ann then sets the parts to 2, 1 and 1, and the form shows only percentages. B is now
   0.75 lb over in Prime, and C 1.50 lb over in ground, though nobody has taken anything. A change of
   classes shows such figures first, and rule 22 would refuse them.
6. **Should spaces inside a cut's name count?** Prime is for "Filet mignon", and three of 1 lb are
   listed. Ann lists three more with two spaces between the words. The list draws all six names
   alike, but the new ones count as plain steak, and Bo took four of the six with no approval. The
   form and the list do say Steak, but nothing shows why.
7. **Should demoting someone warn that it ends the links?** Ann makes C's link, and is told that it
   works for 14 days or until she makes another. She makes Bo, an organizer, an ordinary member, and
   the link stops working. Nothing on the page tells her, though it does before she removes someone.
8. **Should an organizer be able to end an offer that nobody can answer?** Bo offers a trade to D, a
   household that nobody has joined. Ann can't decline or withdraw it, and so can't remove D. Offers
   don't expire, so she has to wait for B to withdraw it, or get someone to join D.
