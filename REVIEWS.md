# Reviews

## 2027-01-08, at 33db38f

I read the server and the page, and tried the built program over HTTP and in Chromium, at a desktop's
size and a phone's. That covered strangers and members at an organizer's calls, a repeated call,
three takes at once, restarts, forms that were out of date, double clicks and taps, odd weights and
names, the tables' filters, and a renaming that goes over the day's limit. The largest order had 24
households, 2,000 packages, ten classes, 490 trades and 240 requests, and its lists each took 5 ms
or less. A stranger's refusal took as long whether or not the order existed. I found no fault in
the server's arithmetic or in who may do what. The three bugs are all on the page.

Unless it says otherwise, each case starts from the order in the renaming ticket. A, B and C are
equal households, and Ann is the organizer. #1–3 are Ribye of 2 lb, #4–6 are Filet of 1 lb, and
#7–15 are Round steak of 2 lb, all under steak. #16–33 are 1 lb of ground beef each. Prime is for
Ribeye and Filet.

### Bugs

**1. On a phone, tapping "Take these" twice undoes the take.**

- Input: in Chromium at 390 × 800, with touch, Bo opens the freezer filtered to Ground. He ticks #16
  and #17, taps "Take these", and taps the same spot again 0.45 s later. It's the same at 0.7 s and
  1.2 s, though not at 0.3 s or less.
- Right answer: B has both packages, as after one tap. Bo meant to take them, and is carrying them
  home. A second tap on a row's own Take button, 0.25 s later, does no harm.
- What it did: Undo appeared where "Take these" had been, and got the second tap. The activity reads
  "bo took 2 packages", and then "bo put back 2 packages". No message said so. Both are listed as
  in the freezer again, and don't count against B.
- Also: if Bo takes #16 by its own button, and then ticks #17 and #18 while Undo is offered, that
  message hides all of "Take these". A tap there put #16 back, and took nothing.

**2. A cut with a comma in its name is saved as two other cuts when it's typed into a class.**

- Input: a new order with A, B and C, which has #1–3 "Ribeye, bone-in" of 2 lb, three Filets of 1 lb
  and nine Round steaks of 2 lb, all under steak. Ann adds the class Prime, types `Filet` and Enter,
  types `Ribeye, bone-in` and Enter, looks at the figures, and saves.
- Right answer: each household has 3 lb of Prime and 6 lb of steak. The name is allowed, it's listed
  in the order, and NOTES.md says that cuts are compared whole. Picking it from the suggestions,
  before reaching the comma, does keep it whole.
- What it did: Prime was saved for "Filet", "Ribeye" and "bone-in". Each household has 1 lb of Prime
  and 8 lb of steak, and Bo then took all three ribeyes with no approval. The field and the class's
  card show three cuts, but the page that Ann confirms says "Prime will be for Filet, Ribeye,
  bone-in", just as it would for the right ones. So does the activity.

**3. A form for asking opens again by itself.** This one harms no data.

- Input: with #1–3 spelled Ribeye, Bo takes #2, and presses Ask on #1. Cy takes #1, and Bo's form
  vanishes. Bo stays on the freezer's screen, and Cy puts #1 back.
- Right answer: the form stays closed until Bo presses Ask again.
- What it did: "Ask for #1 Ribeye" opened over his screen, though he had pressed nothing.

### For the owner to decide

These are all deliberate, or named in README.md or NOTES.md, but each could hurt someone.

1. **Should a renaming reach packages that have been taken?** This is the open question in NOTES.md.
   B takes #1 and #2, and Ann renames Ribye to Ribeye. Only #3 moves into Prime, so B, who has two of
   the three ribeyes, is still owed 1.67 lb of it, and could take a filet too. Had all three moved,
   B would be 1 lb over, and A and C would each be owed 3 lb in place of about 1.67. The form says
   that taken packages keep their name, but not what that does to the shares.
2. **Should the form warn when a renaming takes a cut out of its class?** With #1–3 spelled Ribeye,
   B trades 3 lb of Prime to C for 6 lb of ground. Ann renames Ribeye to "Rib eye", and the form
   says only "3 packages will change." The ribeyes now count as plain steak. B is 2 lb over in Prime
   without having taken anything, and C is owed 4 lb of it, where the freezer holds 3. A change of
   classes shows the figures first, and rule 22 would refuse this one. The ticket asks for the same
   effect as correcting, which has neither check.
3. **Should an offer outlast a renaming that changes what its class holds?** B offers C 1 lb of Prime
   for 3 lb of ground. Ann renames Filet to Tenderloin, and Round steak to Filet. Prime now holds
   just the round steaks, yet the offer shows no warning, and C can accept it. Rule 23 would end it
   after a change of classes. The ticket's fourth case asks for offers to stand.
4. **Should an organizer be able to delete an order that others were using?** Only its last member
   can delete it, but Ann can remove Bo and Cy without their consent, and then do so. All its takes
   and activity go, while there's still beef in the freezer, and Bo is told only that he isn't in it.
