# Casts Left in the Mold

This web app is the order book of a fossil site that sells casts of extinct marsupials' bones to schools and museums. The casts come from rubber molds, which wear out. The app tells each customer which cast of which mold will be theirs, or that they must wait for a new mold. It tells the preparator, who makes the casts, what to pour and what to send.

## The words that it uses

- A **mold** is expected to give a certain number of casts, which are numbered from 1. Each **pour** uses up one of them, even if it fails.
- A mold's first few casts are **sharp**, which means that they're fine enough to measure. The last of those is its **sharp limit**, and the casts after that are **soft**.
- A **study** order is for research, and has to have sharp casts. A **display** order is for a classroom or a gallery, and soft casts will do.
- A new mold's sharp casts are **saved** for research, so display orders can't have them unless the preparator **releases** them.
- The **drawer** holds good casts that belong to no order. A saved cast that nobody has ordered is poured for the drawer, and waits there for a study order.
- An **item** is some casts of one bone, for study or for display. A customer puts items in a basket, and places that as one order.
- A cast is **accepted**, or booked, once it has a place on a mold. Otherwise it **waits** for a new one. A mold's **sequence** says whose cast each pour will be.
- **Staff** are the preparators and the admins. They can mark an order as **urgent** so that it's poured first, and **write off** a cast that breaks.

[NOTES.md](NOTES.md) has the rules in full.

## A first order

You need Stet 56. Start the server from this folder, which keeps what it saves in data/. The numbers below are for a server that has nothing saved yet.

    ADMIN_EMAIL=you@example.com ADMIN_PASSWORD=a-long-password stet run --watch

1. **Sign in as the admin.** Once the terminal says "Open http://127.0.0.1:8081", go there and press "Sign in". Use the address and the password above. You arrive at the Bench, which is the preparator's screen.
2. **List a bone.** Press "List a bone". Name it Jaw, of the species Diprotodon optatum, with a study price of 120 and a display price of 40, and press "Save".
3. **List its mold.** Press "New mold", enter 8 expected casts and 5 sharp casts, and press "List the mold". It shows "8 casts left, 5 sharp".
4. **Join as a customer.** Open the same address in a private window, and press "Sign in" and then "Create an account". Enter ann@example.com, a name and a password, and press "Join". No mail is sent, so copy the code from the terminal, and press "Join" again. The catalog shows 5 jaws available for study and 3 for display.
5. **Order two for study.** Open the jaw, choose "Study", enter 2 and press "Add to basket". The basket says "None would wait", and the total is $240.00. Enter Naracoorte High and 1 Cave Road, and press "Place order". Order 1001 is accepted, and "Show casts" lists casts 1 and 2 of Mold 1.
6. **Pour them.** In the admin's window, open the Bench, where "Pour next" has "Jaw · Mold 1, cast 1". Press "Record pour", choose "Good" and press "Record". Record the second pour as "Failed", and the third as "Good".
7. **Send them.** Under "Casts to send", open "Naracoorte High (1001)" and press "Send 2 casts". The packing slip lists casts 1 and 3, since cast 2 failed. Press "Mark as sent", and the order shows "Sent".

The catalog now shows 2 available for study and 3 for display. To let someone else do the pouring, make them a preparator under People.

## What's proved

`stet prove` checks the proofs. A line that's about one job, such as recording a pour or working out a sequence, is proved of the code that does that job. The others are proved of every change that the server can make, including any that's added later.

### The brief's three rules

1. **Every pour uses up one of a mold's casts.** Recording a pour uses up exactly one cast of that mold, whether it's good or it fails. A recorded pour is never changed or removed.
2. **A study order is never assigned a cast past the sharp limit,** whether that cast is still to be poured, made or sent. Moving the limit never makes a soft cast sharp, or a sharp one soft.
3. **A new order never pushes another customer's accepted cast off its mold,** though that cast's number may change. An accepted cast only leaves its mold if a pour from that mold fails, or it's retired, or its numbers are lowered. Even then no more are moved than the mold can't hold, and a failed pour moves one at most.

### Molds and casts

- No mold is booked for more casts than it has left. Its sequence includes every booking once, gives no number twice, and gives no saved cast to a display order.
- Recording a good pour adds just that cast to the site, gives it to whoever the sequence had at that number, and costs nobody their place.
- Every cast that's with an order, in the drawer or sent was recorded as a good pour, and is in just one of those places. No two items have the same one.
- Nobody waits while the drawer has a cast that they may have, or a mold has room for one more of theirs. So an order is accepted as far as there's room.
- Revising a mold never pushes a display order off by saving more casts for research, and the casting code only refuses a revision for a reason that's true.
- Revising a mold gives display orders no more of the drawer's sharp casts than the count that's sent with the revision. That's checked on every call, and a revision that would give more is refused.

### Orders

- Placing an order gives it every item that was in its customer's basket and no other, each at its quantity and at its bone's price then.
- An order never gains or loses an item, and their prices and quantities never change. Nothing about an item or an order changes once that's closed, and an order's history is only added to.
- Until an item is canceled, what it has been sent and what it's still owed add up to its quantity, in its own bone and quality. A canceled item is owed nothing, and none is sent more than it asked for.
- A cast that has been made for an item stays with it until it's sent or written off, or the item is canceled. It's only sent to that item, and then stays sent.
- An order can stop being sent together, but can never start. Until it stops, a parcel leaves it owed nothing. That's checked on every call, and a parcel that would leave something behind is refused.

### Urgent orders

- In a mold's sequence, urgent casts go before those that aren't urgent. The exception is an urgent display cast that's past the sharp limit, which may follow study casts. Saved casts that nobody has ordered may also come before it.
- Marking an order, or taking the mark off, changes nothing else in any order, so none costs any more or less. Everyone is owed what they were, and keeps their made casts and their molds.
- The mark covers every cast that the order is owed, and no other.

### Who may do what

- A customer can't change a bone or a mold, or take away another customer's cast.
- Only staff send a cast, or take one off the site in any other way, even from the drawer.
- Only staff mark an order as urgent or take the mark off, and a customer can't place an order that has it.
- An order is placed in its customer's own name, and only they or staff can change it. Only its owner changes a basket.

### Privacy

- The one function that opens a saved order or its history for a screen does so only for its customer or for staff. Any of the server's code can still find whose an order is, when it was placed, and how many items it has and has open.
- The catalog, and the page of any order that a customer asks for, give away nothing of who placed someone else's order, or of its address, note or prices. That order's number, casts and urgent mark are also kept with the molds, and this proof leaves those out, along with its history.
- What's in someone else's basket makes no difference to the basket that a person is shown, even if they're staff.

The proofs take Stet's store on trust, and say nothing of a call that panics or of how long one takes. They'd also pass a server that refused every call.

## What's checked as it runs

- Only staff can set someone else's name, and nobody orders more than 100 items in a day. Those are checked at each change, and aren't proved.
- The proofs don't cover rows that another release saved. So when a release starts on such rows, it checks that no cast is in two places, that the orders agree with what's owed, sent and urgent, and that nobody waits needlessly. If they don't pass, it doesn't start. It's proved that the orders and the casts agree in any rows that get through that check.

## What's only tested

`stet test` runs the tests, which need Node 22.15 or later. With `--scripts` it also runs the built server, for which it needs Python 3.9. The following are tested, and aren't proved.

- **Turns.** The tests check who goes first, which mold or spare cast an order gets, who gets what comes free, and whose cast is pushed off, with and without urgent orders. They also check that saved casts in the drawer are kept from display orders.
- **Requests.** They check that the server accepts each fair request and does what was asked, that an item gets the price for its own quality, and that a refusal saves nothing. An order, a pour, a parcel or a cancel is stopped if what the person saw has changed, and nobody has more than 40 items open.
- **The basket.** They check that it reserves nothing, says how many casts would wait, and empties when it's ordered. The delivery form and the quantities stay as the customer chose them, on random trips round the app and on a bad link, and the order then has them.
- **Sending and canceling.** They check that a parcel for an order that's sent as it's made takes every made cast, and that a cancel covers just the items that were asked for.
- **What's shown.** They check the totals, the statuses, the emails and everything on the page. That includes the catalog's counts, the casts' numbers, "Casts to send", and the count that a revision's dialog shows and sends. It includes "Pour next" too, and that marking an order never drops one of its molds there.
- **The rest of privacy.** They check that no screen or call shows another customer's order number, urgent mark or history, or anything else of their order or basket. Typing another's id or order number as an institution, an address or a note gives away and changes nothing of theirs. Anyone can see which of a mold's casts are booked, and at which quality.
- **Typed text.** They look for any character that could change how the app's own words and numbers read, on every screen that shows typed text, apart from the brief welcome after signing in.
- **Old data.** They check that orders saved before there were baskets keep their numbers, places, prices and history.

How a browser lays out right-to-left text, and how the packing slip comes out on paper, were only checked by hand.

## Finding your way

- **src/casting/** works out who gets which cast, and has no server in it. Start at line.stet.
- **src/state.stet** has what's saved and its rules, and **src/ledger.stet** ties each item of an order to its bone's casts. **src/orders.stet** places, marks, sends and cancels orders, and **src/access.stet** says who may see what. Most other files in src/ export what the screens call.
- **site/src/** is the page, and the preparator's screens are in its folder bench/.
- **share/** has what both sides use, such as the limits on ordering and the words for an item.
- **The .tests files** in src/ each have one subject. Most drive the real server and page as several people, with races, lost replies, restarts and a mail relay that fails. state.tests and ledger.tests break the rules on purpose.
- **src/casting/plain.tests** is a slow, plain version of the rules, which shares no logic with the code. model.tests beside it compares the two on random lives of a bone, and src/server_model.tests plays such lives through the real server.
- **test/** has the scripts that run the built server, on the largest order, on the fullest drawer and on old data.

The page uses Stet's look, data tables, drafts, dialogs, toasts and tooltips. It leaves out extra/sortable, since the rules decide the sequence and nobody may drag it. The basket and the packing slip don't use extra/data_table, since they have nothing to sort or page. There are no uploads, since each bone has a built-in drawing and no photo.

## Putting it online

Stet's pages are experimental. Run `stet accept` whenever the saved types change. An order from before there were baskets is read as one item that's sent as it's made, and one from before there was an urgent mark isn't urgent. Going back to a release without either takes a backup from before the upgrade.

For a hosting service, run `stet release --verify --target x86_64-linux-gnu` and then `stet deploy docker`, which adds a Dockerfile and out/backup. Ship everything in out/, and give it these settings. `stet doc DEPLOY BACKUPS` has the rest.
- HOST=0.0.0.0 serves other machines, and PORT is 8080 by default. HOSTS lists the names that people call it by, separated by commas, such as notes.example.com or a router's nas.lan or nas.fritz.box. The server refuses any other, apart from an address or a local name such as localhost.
- STET_BEHIND_PROXY=https says that a proxy in front of it handles TLS. With no proxy, as on a local network, set it to `none`. Passwords and cookies then travel unencrypted.
- DATA is the folder that it saves in, which has to be on a disk that lasts. After the first start, set DATA_THERE=1, so that it won't start empty if that disk is missing. Back it up with `out/backup --from FOLDER --to NEW_FOLDER`, and never with cp.
- ADMIN_EMAIL and ADMIN_PASSWORD add an admin. Use an address that's yours, since its mail can reset the password. If no admin can sign in, a new address adds another.
- SMTP is the mail relay's HOST:PORT, and SMTP_LOGIN is user:password@HOST if it needs a login. MAIL_FROM is the sender's address, and SITE_URL is where a mail's links lead.
