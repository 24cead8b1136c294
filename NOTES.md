# Notes

[README.md](README.md) says what the words mean.

## Rules that must always hold

**Urgent orders**, below, has three more.

**Casts**

- Every pour uses up one of its mold's casts, whether it's good or it fails. A recorded pour is never changed or removed, and a good cast stays as sharp or as soft as it was recorded.
- A study order is never assigned a cast past the sharp limit, and a display order is never booked on one that its mold is saving.
- No mold is promised more casts than it has left, and no cast is promised twice.
- Only a good pour makes a cast, and it goes to whoever was shown that cast's number just before. It's then with one item or in the drawer, until staff send it or write it off.
- A cast that's made for an item stays with it, unless it's written off or the item is canceled. What's sent stays sent.
- An accepted cast only loses its mold when that mold wears: a pour fails, or the preparator retires it or lowers its numbers. Even then, the mold keeps all that it can still hold. A new order never pushes one off.
- Revising a mold never gives more of the drawer's sharp casts to display orders than the preparator was shown.
- Nobody waits for a new mold while there's a cast that they could have.

**Orders**

- An order is placed whole or not at all, with the quantities and delivery details that its customer last chose and was shown.
- An order keeps the items that it was placed with, and an item that's all sent or is canceled stays that way.
- Until an item is canceled, what it has been sent and what it's owed add up to its quantity, in its own bone and quality, at the price that it was placed at. A canceled item is owed nothing.
- While an order is to be sent together, no parcel leaves behind anything that it's owed. One that's sent as it's made never goes back to being sent together.

**People**

- A visitor sees the catalog and how many casts are left, but never who ordered them.
- A customer also places orders, in their own name only. They see, switch and cancel their own, and nobody else's.
- A basket is seen and changed by its owner alone, and not by staff. It reserves nothing.
- A preparator also lists bones and molds, records pours, and sees, sends, switches and cancels any order. They can invite and disable customers.
- An admin can do all that a preparator can, and gives out the roles.
- Nothing that anyone types changes how the app's own words and numbers read, on any page or the packing slip. Text in any script is saved as it was typed. Pages and mail show Hebrew or Arabic from right to left in its own place, and ignore any invisible character that overrides or embeds a direction.

## Urgent orders

**These must always hold**

- Only staff mark an order as urgent, or take the mark off, and it covers all of the order's items. Neither changes what any order is owed or costs, or takes a made cast from anyone.
- An urgent display cast goes ahead of study casts only while those all stay within the sharp limit, and it never takes a saved cast.
- Marking an order never drops one of its molds, in "Pour next", below a mold on which it has no cast.

**What else the mark does**

- Urgent orders are poured first on each mold, from the oldest, whatever their quality and whenever they were marked. An order's study item goes before its display item. An urgent display cast that can't go ahead follows the last study or saved cast, so a failed pour or a new study order can move it back.
- In every other choice between casts of the same quality, an urgent order counts as older than any that isn't. The mark moves no cast on to a mold or off one, so a waiting cast still waits until something comes free.
- The mark can cost a researcher a cast, and nothing warns of that. Urgent display casts may use up a mold's spare sharp casts, and the next failed pour then pushes a study cast off.
- "Pour next" lists first the molds that have an urgent cast booked, by each one's oldest urgent order. Of those that share it, a mold whose next cast is for study goes first. "Casts to send" also lists urgent orders first.
- While it's open, the order shows "Urgent" on its page, in both lists and on the bench. Its history records each marking and unmarking, and nobody is emailed. Other customers see only their own new numbers, though anyone can guess at a mark from a mold's strip that has a display cast ahead of study casts.
- Marking or unmarking is refused if the order is closed or is that way already. One button does both and asks nothing, so if two staff mean to mark an order, the second one's press can take the mark off.

## Other rules that a user would notice

**Ordering**

- An item is 1 to 30 casts of one bone at one quality, and a basket or an order has up to 10 items. Adding the same bone and quality again raises that item's quantity, and going past either limit is refused.
- A customer may have 40 items open, and may place 100 in any 24 hours, counting those that they cancel. A basket that would pass either is refused whole. So one account can hold 1,200 casts, which may be every sharp one.
- Anyone can join and order study quality, with nobody's approval. The preparator sees who ordered and why.
- A basket shows today's prices, and how many of each item's casts would wait. If it has a bone at both qualities, the study item takes its places first.
- A quantity shows as it was last chosen while that's being saved, and the order can't be placed until it has been. If it can't be saved, it goes back to the saved quantity, with a notice.
- The delivery form starts with the last order's school or museum and address, no note, and "Send as they're made". It stays as the customer left it while they move about the app, reload or empty the basket, and then offers "Discard", which starts the form afresh. It's kept on that device only, until they sign out or place an order from anywhere.
- An order is accepted at once as far as there's room, and the rest of it waits. Nothing is ordered if a bone is off sale, or its details have changed since the basket was shown, or more of an item would wait than was shown. The refusal names the bone, and the basket stays. It's also refused if the basket has been changed in another window.
- A bone that's off sale can't be added to a basket. It stays in any basket that has it, and its open items carry on.
- Prices are in Australian dollars. The app records them, and the site invoices outside it. Order numbers count up from 1001 across all customers.

**Molds and the drawer**

Here each item counts as an order of its own, and is as old as the order that it's in.

- A mold is poured for study orders, then for any saved casts that nobody has claimed, and then for display orders. Within each kind the oldest order goes first. So an accepted cast's number can change while it keeps its mold.
- "Pour next" lists the molds whose next cast is for study ahead of the rest, and each of those groups by the mold's oldest order. A tie goes to the bone and then the mold that was listed first.
- An order takes a suitable cast from the drawer if there is one, and otherwise goes on the mold with room that has the fewest sharp casts left. A display order takes a soft cast before a sharp one. In a tie, it's the cast that has been in the drawer longest, or the oldest mold.
- A failed pour pushes off at most one cast: the newest study cast if it would now be past the sharp limit, or else the newest display cast if the mold is full. That cast takes a place on another mold if there's one free, and keeps its turn by the age of its order.
- Whatever comes free goes to study orders first, and then to the oldest display order.
- A cast that breaks, or was recorded as good by mistake, is written off, and its order gets another. That pushes nobody off, so if there's no room it waits, however old or urgent its order is. A pour that never happened is made up for by raising the mold's numbers.
- The preparator can retire a mold or lower its numbers, after being shown how many casts that pushes off. Bringing a mold back doesn't undo retiring it, since its casts are then shared out afresh, to study orders first.
- Releasing a mold gives its sharp casts in the drawer at once to display orders that are booked or waiting, and saving again doesn't bring them back. The dialog says beforehand how many would leave, and keeps that count up to date. If more would leave than it showed when Save was pressed, the preparator is asked again.
- A mold has 1 to 200 casts, and one that outlasts 200 has to be listed again. With no casts left, it takes no pours until the preparator raises its numbers or brings it out of retirement.
- The sharp limit can be moved across failed pours and casts that are still to come, but not across a good pour. So if a cast is sharper or softer than expected, revise the mold before recording it.
- Saving can't be turned on, or the sharp limit raised, if that would push off a display order that would otherwise keep its place, even when the mold's numbers are lowered at the same time.

**Sending and canceling**

- A parcel takes every made cast of every item, and staff can print its packing slip first. The slip doesn't give a bone's species, so two bones with the same name look alike on it.
- An order that's to be sent together is held up until all that it's owed is made. While it's open, its customer or staff can switch it to "Send as they're made", which goes in its history.
- "Casts to send" lists the orders that can be sent now, from the oldest. Each has one row, which names all of its made casts. "Made and not yet sent" counts those that are held up too.
- One item or the whole order can be canceled. That covers whatever hasn't been sent, and puts any casts that are made in the drawer. The total then counts only what a canceled item was sent. Staff have to give a reason. If the made or sent casts of what's being canceled have changed since the person looked, they're asked again.
- An item is open until it's all sent or is canceled, and an order while any item is. A closed order shows as Canceled if every item was, and as Sent if any was all sent. An open one is Waiting for a mold if any cast waits, Ready to send if all that's owed is made, and otherwise Accepted.

**News**

- A customer is emailed an order's items, what waits and its total when it's placed. They're also emailed when a cast is pushed on to the waiting list, gets a place on a mold after waiting or is written off, once for each parcel, and when staff cancel an item or the order.
- So the latest mail can be out of date about waiting. One about a write-off only says that the cast will be replaced, even if it has to wait, and a waiting cast that's filled from the drawer gets no mail.
- News that hasn't gone yet is repeated under the next, so an order's latest mail starts with its latest news. A mail is given up if the relay refuses it or is down for three days, and all of its news is then only on the order's page.
- News names each bone as it was called at the time, and its quality. Everywhere else a bone has today's name.

**Accounts**

- Making someone an admin takes one click under People, with no question asked. Admins can demote or disable each other.
- A disabled customer keeps their places until staff cancel their orders, and is still emailed.
