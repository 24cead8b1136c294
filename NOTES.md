# Notes

## Open questions about the brief

1. **May a display order have a sharp cast that no researcher has asked for?** The brief saves the sharpest casts for research, but it also guards display orders against being pushed off, which only matters if they can fill a mold. So the preparator chooses for each mold. A new mold saves all of its sharp casts, and those that nobody has ordered by their turn are poured for the drawer, where they wait for a study order. If the preparator releases them, display orders may have those that are unclaimed, and study orders still go first.
2. **What if a mold tears, or wears faster than expected?** The brief names only a failed pour as a reason for an accepted cast to lose its place. Here the preparator can also retire a mold or lower its numbers, after being shown how many casts that pushes off.
3. **Who counts as a researcher?** The brief doesn't say, so any customer may order study quality. The preparator sees who ordered and why, and can cancel with a reason.
4. **How is an order paid for?** The brief doesn't say. The app records the price, and the site invoices outside it.

## Rules that must always hold

**Casts**

- Every pour uses up one of its mold's casts, whether it's good or it fails. A recorded pour is never changed or removed.
- A study order is never assigned a cast past the sharp limit.
- No mold is promised more casts than it has left, and no cast is promised twice.
- A new order never pushes an accepted cast off its mold.
- An accepted cast only loses its mold when that mold wears: a pour fails, or the preparator retires it or lowers its numbers.
- While a mold saves its sharp casts, no display order is booked on one.
- Nobody waits for a new mold while there's a cast that they could have.

**People**

- A visitor sees the catalog and how many casts are left, but never who ordered them.
- A customer also places orders, in their own name only. They see and cancel their own, and nobody else's.
- A preparator also lists bones and molds, records pours, and sees, sends and cancels any order. They can invite and disable customers.
- An admin can do all that a preparator can, and gives out the roles.
- An order keeps the price that it was placed at, and once it's all sent or is canceled it stays that way.
