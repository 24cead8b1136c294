// What the server saves, and the rules that it follows. Rows are held in memory, and each change is
// synced to a log on disk before the reply is sent.
import server/members
import server/private_rows { Private }
import server/saved_state
import server/store
import ../share/bone { Bone }
import ../share/order_limits { max_items }
import ../share/ordering { ItemKey, Quantity }
import ./casting/line { Line }
import ./ledger
import ./order { Event, Order, OrderIndexes }
import ./roles { Role }
import ./rules

// A form shows the message that follows each `where`.
pub type UserName = Text
  where not it.is_blank() and it.char_count() <= 100, "Enter a name of up to 100 characters."

// A saved bone. What the site knows of one and doesn't publish would go beside `bone`.
pub data Specimen { bone: Bone }

// How many casts of each item a customer means to order, in the order that they were added.
pub data Basket { items: Map<ItemKey, Quantity> = Map() } where items.size <= max_items

pub type State {
  // By user id. Show these to others, and not email addresses.
  pub names: store.Table<Text, UserName> = store.Table(),
  pub specimens: store.Table<Text, Specimen> = store.Table(),  // by bone id
  pub lines: store.Table<Text, Line> = store.Table(),  // by bone id, once it has a mold or an order

  // By number. Each is private to its customer, and access.stet lets staff in too.
  pub orders: store.Table<Int, Private<Order>, store.InMemory, OrderIndexes> = store.Table(),
  pub history: store.Table<(Int, Text), Private<Event>> = store.Table(),  // by order and id
  pub baskets: store.Table<Text, Private<Basket>> = store.Table(),        // by customer id
}

pub State is store.Tables

// How many items the customer has ordered in the 24 hours up to `now`, including canceled ones.
pub fn State.placed_in_last_day(self, customer_id: Text, now: Moment) -> Int {
  @orders.all_by(it => it.placed_items).under(customer_id).after((customer_id, now - 24h)).count()
}

pub const database = saved_state.Database<State>.new()

// Users sign in with an email address that they've shown is theirs. Their session is in a cookie.
pub const store_options: saved_state.Options = saved_state.Options {
  members: members.Options {
    token_transport: :cookie,
    names: :confirmed_emails,
    // So that an admin who leaves can be removed by another. Any admin can then demote or disable
    // the rest.
    top_role: Role.admin.rank(),
  },
}

pub State is saved_state.Stored {
  keeps_members = true
  keeps_jobs = true
  staff_role = Role.preparator.rank()  // The lowest rank for an export that takes `Staff`.

  // This runs after every change, whichever mutation, job or sign-up made it. If a rule is broken,
  // nothing is saved. state.tests breaks each one on purpose.
  fn rules(before: State, after: State, edit tx: saved_state.Tx) {
    // A new table won't compile until it's listed here, as a reminder to give it some rules below.
    State { names: _, specimens: _, lines: _, orders: _, history: _, baskets: _ } = after

    account_rules(before, after, edit tx)
    bone_and_mold_rules(before, after, edit tx)
    order_rules(before, after, edit tx)
    cast_rules(before, after, edit tx)

    // Keep one rule here. A function only leaves its helpers' `proved require` lines to each
    // mutation if it has such a line of its own.
    kept_history =
      tx.keeps_rule("an order's history is only added to", rules.history_stays(before, after))
    proved require kept_history
  }

  // These are true of all the rows. A release also tests them on the rows that it starts with.
  fn invariants(before: State, after: State, edit checks: saved_state.Checks) {
    // Keep this first, since a proof can't follow `have_passed` after a `keeps_rule`.
    enforce_audit(before, after, edit checks)
    proved require if ledger.is_balanced(before) and checks.have_passed() {
      ledger.is_balanced(after)
    }

    kept_serving = checks.keeps_rule(
      "nobody waits while there's a cast that they could have",
      rules.nobody_is_left_waiting(before, after),
    )
    proved require kept_serving
  }
}

// A start goes from an empty State to all the saved rows. Any later change is proved instead. This
// has a claim of its own, since a proof of the whole start only sometimes finds the guard.
fn enforce_audit(before: State, after: State, edit checks: saved_state.Checks) {
  claim if before.orders.size() == 0 and checks.have_passed() { ledger.is_balanced(after) }

  is_audited = before.orders.size() > 0 or ledger.audit(after)
  checks.guard_rule("the orders and the lines agree", is_audited)
}

// ## The rules, by subject
// rules.stet has the test for each. They're all checked as the server runs, and each one that has a
// `proved require` is also proved of every mutation.

fn is_staff(tx: saved_state.Tx) -> Bool { tx.role >= Role.preparator.rank() }

fn account_rules(before: State, after: State, edit tx: saved_state.Tx) {
  tx.guard_rule(
    "only staff can set someone else's name",
    is_staff(tx) or rules.only_own_name_changes(before, after, tx.user_id),
  )

  tx.guard_rule(
    "a customer only orders so many items in a day",
    rules.orders_are_paced(before, after, tx.now),
  )

  kept_baskets = tx.keeps_rule(
    "only its owner changes a basket",
    rules.only_own_basket_changes(before, after, tx.user_id),
  )
  proved require kept_baskets
}

fn bone_and_mold_rules(before: State, after: State, edit tx: saved_state.Tx) {
  kept_catalog = tx.keeps_rule(
    "only staff change a bone, and none is removed",
    rules.bones_stay(before, after, is_staff(tx)),
  )
  proved require kept_catalog

  kept_pours =
    tx.keeps_rule("a recorded pour is never changed or removed", rules.pours_stay(before, after))
  proved require kept_pours

  kept_promises = tx.keeps_rule(
    "an accepted cast only leaves a mold that has worn",
    rules.promises_stay(before, after),
  )
  proved require kept_promises

  kept_fewest = tx.keeps_rule(
    "a mold that wears pushes off no more casts than it has to",
    rules.fewest_are_shed(before, after),
  )
  proved require kept_fewest

  kept_others = tx.keeps_rule(
    "a customer never changes a mold or sets back another's cast",
    is_staff(tx) or rules.others_are_spared(before, after, tx.user_id),
  )
  proved require kept_others
}

fn order_rules(before: State, after: State, edit tx: saved_state.Tx) {
  kept_owners = tx.keeps_rule(
    "only its customer places an order, and only they or staff change it",
    rules.orders_stay_with_owners(before, after, tx.user_id, is_staff(tx)),
  )
  proved require kept_owners

  kept_terms = tx.keeps_rule(
    "an order keeps its terms, and is closed only once",
    rules.orders_are_only_closed(before, after),
  )
  proved require kept_terms

  kept_marks = tx.keeps_rule(
    "only staff mark an order as urgent, or take the mark off",
    is_staff(tx) or rules.marks_stay(before, after),
  )
  proved require kept_marks

  kept_parcels = tx.keeps_rule(
    "only staff send a cast, and only one that was made for that order",
    rules.only_made_casts_are_sent(before, after, is_staff(tx)),
  )
  proved require kept_parcels

  kept_sets = tx.keeps_rule(
    "no parcel leaves behind part of an order that's to be sent together",
    rules.sets_go_whole(before, after),
  )
  proved require kept_sets
}

fn cast_rules(before: State, after: State, edit tx: saved_state.Tx) {
  kept_requests = tx.keeps_rule(
    "an order's cast is never dropped or given to another",
    rules.requests_stay(before, after),
  )
  proved require kept_requests

  kept_casts = tx.keeps_rule(
    "only staff take a cast off the site",
    is_staff(tx) or rules.casts_stay(before, after),
  )
  proved require kept_casts
}
