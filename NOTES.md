# Notes

## Open questions about the brief

1. **May the preparator count a cast as sharp after recording it as soft?** The brief says that a study order never gets one past the sharp limit, and says nothing of changing the limit. Here it can't be raised over a good cast, since a slip would send soft casts to researchers and couldn't be taken back. The cost is that a limit that was set too low is stuck once a good cast has passed it, short of retiring the mold and listing it again. The alternative is to allow it after a warning.
2. **May a display order have a sharp cast that no researcher has asked for?** The brief saves the sharpest casts for research, but it also guards display orders against being pushed off, which only matters if they can fill a mold. So the preparator chooses for each mold. A new mold saves all of its sharp casts, and those that nobody has ordered by their turn are poured for the drawer, where they wait for a study order. If the preparator releases them, display orders may have those that are unclaimed, and study orders still go first.
3. **What if a mold tears, or wears faster than expected?** The brief names only a failed pour as a reason for an accepted cast to lose its place. Here the preparator can also retire a mold or lower its numbers, after being shown how many casts that pushes off.
4. **Who counts as a researcher, and how much may one account hold?** The brief doesn't say, so anyone can join and order study quality, with nobody's approval. One order can take 30 sharp casts, and one account can hold 1,200 casts ahead of every later order of that quality. The preparator sees who ordered and why, and can cancel each order with a reason. The limits are for each account, so someone with many addresses can still swell the list of orders, which staff load whole. The alternatives are to approve study orders, or to have staff invite every customer (share/joining.stet).
5. **How is an order paid for?** The brief doesn't say. The app records the price, and the site invoices outside it.
6. **What becomes of a disabled customer's orders?** The brief doesn't say. They keep their places until staff cancel them, and news of them is still emailed to that person, with any tracking number. The alternative is to cancel them, or to stop the mail.

## Rules that must always hold

**Casts**

- Every pour uses up one of its mold's casts, whether it's good or it fails. A recorded pour is never changed or removed.
- A study order is never assigned a cast past the sharp limit. A good cast stays as sharp or as soft as it was when it was recorded.
- No mold is promised more casts than it has left, and no cast is promised twice. Only a good pour makes a cast, and it's with one order or in the drawer until staff send it or write it off.
- What an open order has been sent and what it's still owed add up to its quantity, at its own quality. A closed order is owed nothing.
- A cast that's made for an order stays with it, unless it's written off or the order is canceled. Only staff send it, and it then stays sent.
- A good pour goes to whoever was shown that cast's number just before it.
- A new order never pushes an accepted cast off its mold.
- An accepted cast only loses its mold when that mold wears: a pour fails, or the preparator retires it or lowers its numbers. Even then, the mold keeps all that it can still hold.
- While a mold saves its sharp casts, no display order is booked on one.
- Nobody waits for a new mold while there's a cast that they could have.

**People**

- A visitor sees the catalog and how many casts are left, but never who ordered them.
- A customer also places orders, in their own name only. They see and cancel their own, and nobody else's.
- A preparator also lists bones and molds, records pours, and sees, sends and cancels any order. They can invite and disable customers.
- An admin can do all that a preparator can, and gives out the roles.
- An order keeps the price that it was placed at, and once it's all sent or is canceled it stays that way.

## Other rules that a user would notice

- An order is for one bone at one quality, and for 1 to 30 casts. A customer may have 40 orders open, and may place 100 in any 24 hours, counting those that they cancel. A mold has 1 to 200 casts.
- An order is accepted at once as far as there's room, and the rest of it waits. It's refused if the bone's details have changed since the customer looked, or if more of it would wait than they were told.
- On each mold, study orders are poured first, then any saved casts that nobody has claimed, and then display orders. Within each kind the oldest order goes first. So an accepted cast's number can change while it keeps its mold.
- An order takes a suitable cast from the drawer if there is one, and otherwise goes on the mold with room that has the fewest sharp casts left. A display order takes a soft cast before a sharp one. In a tie, it's the cast that has been in the drawer longest, or the oldest mold.
- A failed pour pushes off at most one cast: the newest study cast if it would now be past the sharp limit, or else the newest display cast if the mold is full. That cast takes a place on another mold if there's one free, and keeps its turn by the age of its order.
- Whatever comes free goes to study orders first, and then to the oldest display order.
- A pour can't be undone. A cast that breaks, or was recorded as good by mistake, is written off, and its order gets another. A pour that never happened is made up for by raising the mold's numbers.
- A mold with no casts left takes no pours until the preparator raises its numbers or brings it out of retirement. One that outlasts 200 has to be listed again.
- The sharp limit can be moved across failed pours and casts that are still to come, but not across a good pour. So if a cast is sharper or softer than expected, revise the mold before recording it.
- Saving can't be turned on, or the sharp limit raised, if that would push off a display order that would otherwise keep its place, even when the mold's numbers are lowered at the same time.
- Casts can be sent as they're made. Canceling covers whatever hasn't been sent, puts any that are made in the drawer, and leaves a total for just those that were sent. Staff have to give a reason. If the order's made or sent casts have changed since the person looked, they're asked again.
- A customer is emailed when a cast is pushed on to the waiting list, gets a place on a mold after waiting, is written off or is sent, and when staff cancel their order. News that hasn't gone yet is repeated under the next, so an order's latest mail starts with its latest news. A mail is given up if the relay refuses it or is down for three days, and the news is then only on the order's page.
- A bone that's off sale takes no new orders, and its open ones carry on.
- Prices are in Australian dollars. Order numbers count up from 1001 across all customers.
