# Notes

## Open questions

None.

## Rules that must always hold

**Casts**

- Every pour uses up one of its mold's casts, whether it's good or it fails. A recorded pour is never changed or removed.
- A study order is never assigned a cast past the sharp limit. A good cast stays as sharp or as soft as it was when it was recorded, so a soft one never becomes sharp.
- No mold is promised more casts than it has left, and no cast is promised twice. Only a good pour makes a cast, and it's with one item or in the drawer until staff send it or write it off.
- Until an item is canceled, what it has been sent and what it's owed add up to its quantity, in its own bone and quality, at the price that it was placed at. A canceled item is owed nothing.
- A cast that's made for an item stays with it, unless it's written off or the item is canceled. Only staff send it, and it then stays sent.
- While an order is to be sent together, no parcel leaves behind anything that it's owed.
- A good pour goes to whoever was shown that cast's number just before it.
- An order is placed with the quantities and delivery details that its customer last chose and was shown.
- An order is placed whole or not at all, and never pushes an accepted cast off its mold.
- Marking an order as urgent, or taking the mark off, never changes what any order is owed or costs, and never takes a made cast from anyone.
- Marking an order never drops one of its molds, in "Pour next", below a mold on which it has no cast.
- An accepted cast only loses its mold when that mold wears: a pour fails, or the preparator retires it or lowers its numbers. Even then, the mold keeps all that it can still hold.
- While a mold saves its sharp casts, no display order is booked on one.
- An urgent display cast goes ahead of study casts only while those all stay within the sharp limit, and it never takes a saved cast.
- Revising a mold never gives more of the drawer's sharp casts to display orders than the preparator was shown.
- Nobody waits for a new mold while there's a cast that they could have.

**People**

- A visitor sees the catalog and how many casts are left, but never who ordered them.
- A customer also places orders, in their own name only. They see, switch and cancel their own, and nobody else's.
- A basket is seen and changed by its owner alone, and not by staff. It reserves nothing.
- A preparator also lists bones and molds, records pours, and sees, sends, switches and cancels any order. They can invite and disable customers.
- Only staff mark an order as urgent, or take the mark off. The mark covers all of the order's items.
- Nothing that anyone types changes how the app's own words and numbers read, on any page or the packing slip.
- An admin can do all that a preparator can, and gives out the roles.
- An order keeps the items that it was placed with, and an item that's all sent or is canceled stays that way. An order that's sent as it's made never goes back to being sent together.

## Other rules that a user would notice

**Ordering**

- An item is 1 to 30 casts of one bone at one quality, and a basket or an order has up to 10 items. Adding the same bone and quality again raises that item's quantity, and going past either limit is refused.
- A customer may have 40 items open, and may place 100 in any 24 hours, counting those that they cancel. A basket that would pass either is refused whole. The limits are for each account, so one can hold 1,200 casts.
- Anyone can join and order study quality, with nobody's approval. The preparator sees who ordered and why, and can cancel with a reason.
- A basket shows today's prices, and how many of each item's casts would wait. If it has a bone at both qualities, the study item takes its places first.
- A quantity shows as it was last chosen while that's being saved, and the order can't be placed until it has been. If it can't be saved, it goes back to the saved quantity, with a notice.
- The delivery form starts with the last order's school or museum and address, no note, and "Send as they're made". It stays as the customer left it while they move about the app, reload or empty the basket, and then offers to discard it. It's kept on that device only, until they sign out or place an order from anywhere.
- An order is accepted at once as far as there's room, and the rest of it waits. Nothing is ordered if a bone is off sale, or its details have changed since the basket was shown, or more of an item would wait than was shown. The refusal names the bone, and the basket stays. It's also refused if the basket has been changed in another window.
- A bone that's off sale can't be added to a basket or ordered. It stays in any basket that has it, and its open items carry on.
- Prices are in Australian dollars. The app records them, and the site invoices outside it. Order numbers count up from 1001 across all customers.

**Molds and the drawer**

Here each item counts as an order of its own, and is as old as the order that it's in. Between casts of the same quality, an urgent order counts as older than any that isn't.

- A mold has 1 to 200 casts. A new one saves all of its sharp casts, and those that nobody has ordered by their turn are poured for the drawer, where they wait for a study order. If the preparator releases them, display orders may have those that are unclaimed.
- On each mold, urgent orders are poured first, as far as **Urgent orders** allows. Then come study orders, then any saved casts that nobody has claimed, and then display orders. Within each kind the oldest order goes first. So an accepted cast's number can change while it keeps its mold.
- An order takes a suitable cast from the drawer if there is one, and otherwise goes on the mold with room that has the fewest sharp casts left. A display order takes a soft cast before a sharp one. In a tie, it's the cast that has been in the drawer longest, or the oldest mold.
- A failed pour pushes off at most one cast: the newest study cast if it would now be past the sharp limit, or else the newest display cast if the mold is full. That cast takes a place on another mold if there's one free, and keeps its turn by the age of its order.
- Whatever comes free goes to study orders first, and then to the oldest display order.
- A pour can't be undone. A cast that breaks, or was recorded as good by mistake, is written off, and its order gets another. A pour that never happened is made up for by raising the mold's numbers.
- The preparator can retire a mold or lower its numbers, after being shown how many casts that pushes off.
- Releasing a mold gives its sharp casts in the drawer at once to display orders that are booked or waiting, and saving again doesn't bring them back. The dialog says beforehand how many would leave, and keeps that count up to date. If more would leave than it showed when Save was pressed, nothing is saved and the preparator is asked again.
- A mold with no casts left takes no pours until the preparator raises its numbers or brings it out of retirement. One that outlasts 200 has to be listed again.
- The sharp limit can be moved across failed pours and casts that are still to come, but not across a good pour. So if a cast is sharper or softer than expected, revise the mold before recording it.
- Saving can't be turned on, or the sharp limit raised, if that would push off a display order that would otherwise keep its place, even when the mold's numbers are lowered at the same time.

**Urgent orders**

- Staff can mark an open order, or take its mark off, after which it goes back to its usual turn. Either is refused if the order is closed or is that way already.
- Among urgent orders on a mold the oldest goes first, whatever its quality and whenever it was marked. An order's study item goes before its display item.
- Urgent display casts go ahead of study casts only as far as there are sharp casts that no study order needs, and the rest of them follow the last study cast. So a failed pour or a new study order can move one back. On a mold that saves its sharp casts, they come straight after the saved ones.
- The mark moves no cast on to a mold or off one. An urgent cast that's waiting goes ahead of those that aren't urgent, and waits until something comes free.
- While it's open, an urgent order shows "Urgent" on its page, in both lists and on the bench. Its history records each marking and unmarking, and nobody is emailed. Other customers see only their own new numbers. A mold's strip still shows anyone which casts are for study and which for display, but not which are urgent.
- The bench's "Pour next" lists first the molds that have an urgent cast booked, by each one's oldest urgent order. Of those that share it, a mold whose next cast is for study goes first. The other molds follow: first those whose next cast is for study, and within those and within the rest, by each mold's oldest order. Any tie goes to the bone and then the mold that was listed first.

**Sending and canceling**

- The customer chooses "Send as they're made", which is the default, or "Send together". A parcel takes every made cast of every item, and staff can print its packing slip first.
- An order that's to be sent together can't be sent until all that it's still owed is made. While it's open, its customer or staff can switch it to "Send as they're made", which goes in its history.
- The bench's "Casts to send" lists only the orders that can be sent now, urgent ones first and then the oldest. Each has one row, which names all of its made casts. "Made and not yet sent" still counts those that are held up.
- One item or the whole order can be canceled. That covers whatever hasn't been sent, and puts any casts that are made in the drawer. The total then counts only what a canceled item was sent. Staff have to give a reason. If the made or sent casts of what's being canceled have changed since the person looked, they're asked again.
- Canceling a whole order leaves alone any item that's all sent.
- An item is open until it's all sent or is canceled, and an order while any item is. A closed order shows as Canceled if every item was, and otherwise as Sent. An open one is Waiting for a mold if any cast waits, Ready to send if all that's owed is made, and otherwise Accepted.

**News**

- A customer is emailed an order's items, what waits and its total when it's placed. They're also emailed when a cast is pushed on to the waiting list, gets a place on a mold after waiting or is written off, once for each parcel, and when staff cancel an item or the order.
- News that hasn't gone yet is repeated under the next, so an order's latest mail starts with its latest news. A mail is given up if the relay refuses it or is down for three days, and the news is then only on the order's page.
- News names each bone as it was called at the time, and its quality. Orders from before there were baskets have one item, sent as it's made, and their earlier news keeps its words, which name no bone.
- A disabled customer keeps their places until staff cancel their orders, and is still emailed.

**Typed text**

- Text in any script is accepted, and is saved as it was typed. Pages and mail show Hebrew or Arabic from right to left in its own place, as in a name and then its order's number. They ignore any invisible character in it that overrides or embeds a direction.
