# Casts Left in the Mold

An order book for a fossil site that sells casts of marsupial bones from rubber molds that wear out. Schools and museums fill a basket with bones at study or display quality, order it as one set, and see which cast of which mold is theirs, or that they must wait for a new one. The preparator lists bones and molds, records every pour, sends what's made, and can mark an order as urgent so that it's poured first. Each mold's sharp early casts are saved for research. [NOTES.md](NOTES.md) has the rules.

## Starting it

    ADMIN_EMAIL=you@example.com ADMIN_PASSWORD=a-long-password stet run --watch

Open http://127.0.0.1:8081, sign in, and list a bone and its first mold on the Bench. Anyone can join as a customer, with a code that's mailed to them, and `stet run` prints the mail. An admin makes someone a preparator under People. Admins can demote or disable each other.

`stet test` runs the tests, which need Node 22.15 or later, and Python 3.9 for `--scripts`, and `stet prove` checks the proofs.

## What's proved

For the code that does the casting:

- Recording a pour uses up exactly one cast of that mold, whether it's good or it fails. A good one adds just that cast to the site, and only sending a cast or writing it off takes it away.
- No mold is booked for more casts than it has left. Its sequence includes every booking once, gives no number twice, and gives no saved cast to a display order.
- In that sequence, urgent casts go before those that aren't urgent. The exception is an urgent display cast that's past the sharp limit, which may follow study casts. Saved casts that nobody has ordered may also come before it.
- A good pour goes to whoever the sequence had at that number, and costs nobody their place.
- Adding an item leaves every earlier item's casts on the molds that they had.
- Revising a mold never pushes a display order off by saving more casts for research, and is only refused for a reason that's true.

For placing an order:

- An order that's placed has every item that was in its customer's basket and no other, each at its quantity and at its bone's price then. Picking the study or the display price for an item is only tested, and so is that a refusal saves nothing.

For revising a mold:

- Display orders get no more of the drawer's sharp casts than the count that's sent with the revision. That's checked on every call, and a revision that would give more is refused. That the dialog shows the right count, and sends the one that it shows, is only tested.

For marking an order as urgent, or taking the mark off:

- It changes that order's mark and nothing else in any order, so none costs any more or less. Everyone is owed what they were, and keeps their made casts and their molds.

For every mutation, including any that's added later:

- A study order never has a cast past the sharp limit, whether it's still to be poured, made or sent.
- Every cast that's with an order, in the drawer or sent was recorded as a good pour, and is in just one of those places. No two items have the same one.
- Until an item is canceled, what it has been sent and what it's still owed add up to its quantity, in its own bone and quality. A canceled item is owed nothing, and none is sent more than it asked for.
- An item is owed each cast until that's sent or the item is canceled. A cast that has been made for it stays with it until then, unless it's written off.
- Only staff send a cast, and only to the item that it was made for. What's sent stays sent.
- While an order is to be sent together, a parcel leaves it owed nothing. That's checked on every call, and a parcel that would leave something behind is refused.
- An accepted cast is only moved off its mold, to another or to the waiting list, if a pour from that mold fails, or it's retired, or its numbers are lowered. Even then no more are moved than the mold can't hold, and a failed pour moves one at most.
- Nobody waits while the drawer has a cast that they may have, or a mold has room for one more of theirs. So an order is accepted as far as there's room.
- A recorded pour is never changed or removed, and nor is an order's history. Moving the sharp limit never makes a soft cast sharp, or a sharp one soft.
- A customer can't change a bone or a mold, take away another customer's cast, or push it off its mold, though its number there may change. Only staff can take any cast off the site, even a spare.
- An order is placed in its customer's own name, and only they or staff can change it. It never gains or loses an item, and their prices and quantities never change. It can stop being sent together but never start, and nothing about an item or an order changes once that's closed.
- Only staff mark an order as urgent or take the mark off, and a customer can't place an order that has it. The mark covers every cast that the order is owed, and no other.
- Only its owner changes a basket.

For privacy:

- The one function that opens a saved order or its history for a screen does so only for its customer or for staff. Any of the server's code can still find whose an order is, when it was placed, and how many items it has and has open.
- The catalog, and the page of any order that a customer asks for, give away nothing of who placed someone else's order, or of its address, note or prices. That order's number, casts and urgent mark are also kept with the molds, and this proof leaves those out, along with its history.
- What's in someone else's basket makes no difference to the basket that a person is shown, even if they're staff.

The proofs take Stet's store on trust, and say nothing of a call that panics or of how long one takes. They'd also pass a server that refused every call.

## What's checked as it runs

- Only staff can set someone else's name, and nobody orders more than 100 items in a day. Those are checked at each change, and aren't proved.
- The proofs don't cover rows that another release saved. So when a release starts on such rows, it checks that no cast is in two places, that the orders agree with what's owed, sent and urgent, and that nobody waits needlessly. If they don't pass, it doesn't start. It's proved that this audit is enforced: on any rows that get through it, the orders and the casts agree.

## What's only tested

- Who goes first, including the oldest among urgent orders and an order's study item before its display item, which mold or spare cast an order gets, who gets what comes free, and which order is the one that's pushed off, whether or not any is urgent.
- How many casts the catalog says are available and a basket says would wait, that a basket reserves nothing and empties when it's ordered, and that saved casts in the drawer are kept from display orders.
- That each mutation accepts a fair request and passes on what was asked for, and that the order page and the bench show the sequence's numbers.
- The rest of privacy: that no screen or call shows another customer's order number, urgent mark or history, and that the other screens and calls give away nothing of their order or basket. Anyone can see the colors on a mold's strip, and a customer sees their own numbers move.
- That another customer's id or order number, typed as an order's institution, address or note, gives away and changes nothing of theirs.
- The limit of 40 open items, and that an order, a pour, a parcel or a cancel is stopped if what the person saw has changed.
- That a parcel for an order that's sent as it's made takes every made cast, and that a cancel covers just the items that were asked for.
- That orders saved before there were baskets keep their numbers, places, prices and history.
- That the delivery form and the quantities stay as the customer chose them, on random trips round the app and on a bad link, and that the order then has them.
- The sequence of "Pour next", and that marking an order never drops one of its molds there.
- That typed text can't change how the app's own words and numbers read. The tests look for any character that could, on every screen that shows such text, apart from the brief welcome after signing in. How a browser then lays it out was only checked by hand.
- Totals and statuses, the emails and their order, and everything on the page, such as which orders "Casts to send" lists. How the packing slip comes out on paper was only checked by hand.

src/casting/plain.tests is a slow, plain version of the rules, which shares no logic with the code. src/casting/model.tests compares the two on random lives of a bone, and src/server_model.tests plays such lives of two bones, with orders of several items, through the real server. src/state.tests and src/ledger.tests break the rules on purpose. The other .tests files mostly drive the real server and page as several people, with races, lost replies, restarts and a mail relay that fails. The scripts in test/ run the built server on the largest order and the fullest drawer, and on data from before there were baskets.

## Finding your way

- **src/casting/** is the heart of it, and has no server in it. Start at line.stet.
- **src/state.stet** has what's saved and its rules, **src/ledger.stet** ties each item of an order to its bone's line, **src/orders.stet** places, marks, sends and cancels orders, and **src/access.stet** says who may see what. Most other files in src/ export what the screens call.
- **site/src/** is the page, with the preparator's screens in bench/. **share/** has the types that both sides use, and text_direction.stet there makes people's text safe to show among the app's own.

The page uses Stet's look, data tables, drafts, dialogs, toasts and tooltips. It leaves out extra/sortable, since the rules decide the sequence and nobody may drag it, extra/data_table for the basket and the packing slip, which are plain lists with nothing to sort or page, and uploads, since each bone has a built-in drawing and no photo.

## Putting it online
Stet's pages are experimental. Run `stet accept` whenever the saved types change. Orders from before there were baskets are upgraded as they're read, and those from before there was an urgent mark aren't urgent. Going back to a release without either takes a backup from before the upgrade.

For a hosting service, run `stet release --verify --target x86_64-linux-gnu` and then `stet deploy docker`, which adds a Dockerfile and out/backup. Ship everything in out/, and give it these settings. `stet doc DEPLOY BACKUPS` has the rest.
- HOST=0.0.0.0 serves other machines, and PORT is 8080 by default. HOSTS lists the names that people call it by, separated by commas, such as notes.example.com or a router's nas.lan or nas.fritz.box. The server refuses any other, apart from an address or a local name such as localhost.
- STET_BEHIND_PROXY=https says that a proxy in front of it handles TLS. With no proxy, as on a local network, set it to `none`. Passwords and cookies then travel unencrypted.
- DATA is the folder that it saves in, which has to be on a disk that lasts. After the first start, set DATA_THERE=1, so that it won't start empty if that disk is missing. Back it up with `out/backup --from FOLDER --to NEW_FOLDER`, and never with cp.
- ADMIN_EMAIL and ADMIN_PASSWORD add an admin. Use an address that's yours, since its mail can reset the password. If no admin can sign in, a new address adds another.
- SMTP is the mail relay's HOST:PORT, and SMTP_LOGIN is user:password@HOST if it needs a login. MAIL_FROM is the sender's address, and SITE_URL is where a mail's links lead.
