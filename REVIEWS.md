# Reviews

## 2027-01-09, of 099ac8c

One small bug, on the basket's page. Nothing wrong was found in the casting rules, the totals or who can see what.

### What was tried

All of it ran on the built server, and the pages in Chromium.

- 120 random lives of two bones, with baskets, pours, failures, urgent marks, revisions, write-offs, parcels and cancels. Each step was checked against rules taken from SPEC.md, the ticket and NOTES.md.
- A visitor and another customer calling for an order and for the bench, and a preparator acting on an admin. Four callers recording the same pours while the server was killed.
- Double clicks, a slow link, an outage, odd prices and mold numbers, a phone's width, and someone else's change while a basket or a dialog was open.
- A mail relay that defers or refuses, a restart with mail unsent, and control characters and lone dots in a parcel's note.
- The packing slip for 300 casts, which prints on 7 sheets. 6,000 orders on 240 molds, where no call took over 40 ms and the bench opened in under a second.

### Bugs

**1. On a slow link, the basket's quantity loses key presses.**

- **Input:** Put 2 display jaws in the basket, and open it with 300 ms of latency. Focus the quantity, and press the Down arrow six times, 150 ms apart.
- **Right answer:** 8, as it is with up to 100 ms of latency. Each press asks for one more, and none was refused.
- **What it did:** The box kept jumping back, showing 2, 3, 3, 3, 3 and 4, and the basket was saved with 4. There was no message. With 200 ms it ended at 5. The page does show the saved quantity and its price before the order is placed.

### For the owner to decide

Each of these was seen, and none breaks a rule in NOTES.md. They could still hurt someone.

1. **An urgent order can stay stuck behind a school's thirty casts.** If a school has all 30 casts of a mold, the museum's urgent cast still waits for a new one. Nor does an urgent cast move to a mold that's free. With 2 urgent display casts at 31 and 32, behind 30 saved casts, a new mold was listed. They stayed there, and a later order that wasn't urgent got its casts 1 to 5.
2. **The mark can cost a researcher a cast.** On a mold of 8 with 5 sharp and released, Ann orders 3 for study, and Bo's 2 for display are marked. After two good pours and a failure, one of Ann's waits for a new mold. Without the mark nobody waits. Nothing warns of this when the order is marked.
3. **The mark can move a mold down "Pour next".** The jaw, with a study order and then a display order, was listed above the skull, with a newer study order. Marking the display order put the jaw below the skull.
4. **The latest mail can be out of date about waiting.** A cast that's written off with no room left goes on the waiting list, but the mail only says that it "will be replaced". A waiting cast that's then filled from the drawer gets no mail. And a mail that the relay refuses takes with it any earlier news that hadn't gone.
5. **Two bones with the same name can't be told apart on a packing slip.** A Thylacoleo "Skull" and a Diprotodon "Skull" both printed as "Skull, display · Mold 1, cast 1".
6. **Two staff who both mean to mark an order can leave it unmarked.** The first one's mark turns the other's button into "Take off urgent mark". A press a quarter of a second later took it off, where sending or canceling would have asked again.
7. **A visitor can tell that an order is urgent,** though not whose, when a mold's strip shows a display cast ahead of study casts.
8. **One new account can take every sharp cast.** Seven study orders took a whole mold of 200, and others then wait until staff cancel them.

## 2027-01-09, of 8f5d0ab

A second review of the same code, which looked where the first didn't. It found two small bugs on the page, and nothing wrong in the casting rules, the accounts or what's saved. The first review's bug hasn't been fixed yet.

### What was tried

All of it ran on the built server, and the pages in Chromium.

- Accounts: invitations that are withdrawn, disabled or sent again by a lower rank, an old reset link, unusual addresses, and two admins demoting each other at once. Being demoted or disabled with an order open, and Back after signing out.
- Leaving a half-filled basket and coming back, Back with a dialog open, "Pour next" reordering under a pour's dialog, and two staff editing one mold or bone.
- The tables' search, filters and sorting, markup and control characters in names, odd URLs, other languages and time zones, and printing a slip in dark mode.
- Data that's cut short, damaged or missing, and a second server on the same data. Each either refused to start or had every order. 301 pieces of unsent news for one order lasted through a kill, and all arrived.
- One bone with 63 molds, 3,000 pours and 14,400 casts on order, where the slowest call timed, listing a mold, took 0.7 s.
- Not tried: backing up and restoring, since `stet deploy docker` needs a tool that this toolchain lacks.

### Bugs

**1. "Add more bones" silently undoes a returning customer's "Send together".**

- **Input:** As a customer who has ordered before, put a jaw in the basket and choose "Send together". Press "Add more bones", add a skull, and press "Place order".
- **Right answer:** The order is sent together, or the page says that the choice was dropped. A new customer who has filled in the form does get it all back, and the choice matters since an order can never be switched to "Send together".
- **What it did:** The basket came back with "Send as they're made" selected and no notice, and the order was placed that way. Its mail doesn't say how it will be sent, and staff could send the jaw alone. A newly typed address also goes back to the last order's, though a notice then quotes what was typed.

**2. A customer's text can reverse their order's number on the bench.**

- **Input:** Place order 1003 with the institution "Museum " followed by U+202E, the invisible right-to-left override. Open the bench.
- **Right answer:** "Museum (1003)", since that's what the preparator writes on the cast's tag.
- **What it did:** "Pour next" showed "Museum (3001)", with nothing odd to see. The link and the saved order were right. It takes a customer who means to, or who pastes that character.

### For the owner to decide

Each of these was seen, and none breaks a rule in NOTES.md.

1. **Releasing a mold gives away the drawer's sharp casts at once, and for good.** On a mold of 8 with 5 saved, all 5 were in the drawer, and Ann's 3 display casts were booked as 6 to 8. Turning saving off gave her sharp casts 1 to 3, and left the soft ones free. The dialog gave no count or warning, as a pour's does, and turning saving on again left research with 2.
2. **Bringing a mold out of retirement doesn't undo retiring it.** Ann had all 8 casts of a released mold for display, and Bo's later 5 for study were waiting. After it was retired and brought straight back, Bo had casts 1 to 5, and 5 of Ann's waited.
3. **A cast that breaks can put an urgent order behind later ones.** On a mold of 4, Ann's urgent study cast was made, and Bo then ordered the other 3. When hers was written off she waited for a new mold, and he kept casts 2 to 4. Had her pour failed instead, the rules would have pushed off one of his.
4. **One click makes any customer an admin,** with no question asked. "Make admin" is next to "Disable" in each row of People, anyone can join, and a new admin can disable all the others.
