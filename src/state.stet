// The stored data, and the rules that every change to it has to pass.
import server/private_rows { Private }
import server/saved_state { Tx }
import server/store
import ./record/history
import ./record/payment { Payment }
import ./record/repair { Repair, Waiting }
import ./record/stamp { Person, Stamp }
import ./roles

pub data RepairIndexes {
  owner: store.Index<Text>,
  status: store.Index<Text>,
  waiting: store.Index<Text>,
}

pub RepairIndexes is store.Indexes<Text, Private<Repair>> {
  fn add_keys(edit self, _id: Text, stored: Private<Repair>) {
    @owner.add(stored.owner)
    @status.add(stored.read_for_index(@status).status().name)
    repair = stored.read_for_index(@waiting)
    for waiting in Waiting.all {
      if repair.is_waiting_for(waiting) { @waiting.add(waiting.name) }
    }
  }
}

// A repair is one row, so each rule about it is checked and saved in one step.
pub type State {
  pub repairs: store.Table<Text, Private<Repair>, store.InMemory, RepairIndexes> = store.Table(),
}

pub State is store.Tables

pub const database = saved_state.Database<State>.new()

pub State is saved_state.Stored {
  keeps_members = true

  // `stet prove` shows that no route can break a rule that has a `proved require`. Every rule is
  // also checked as each change is saved.
  fn rules(before: State, after: State, edit tx: Tx) {
    State { repairs: _ } = after  // A new table won't compile until it's listed here.

    // The groups below take this for granted. It has to stay here, since their `proved require`
    // lines only reach the routes if this function has one of its own.
    stays_with_owner = tx.keeps_rule(
      "a repair is never removed, or given to someone else",
      after.repairs.all_changes(before.repairs, (_, was, now) => {
        was is none or was?.owner == now?.owner
      }),
    )
    proved require stays_with_owner

    opening_rules(before, after, edit tx)
    history_rules(before, after, edit tx)
    author_rules(before, after, edit tx)
    money_rules(before, after, edit tx)
    staff_rules(before, after, edit tx)
  }
}

// How a repair comes to be stored.
fn opening_rules(before: State, after: State, edit tx: Tx) {
  opened_by_shop = tx.keeps_rule(
    "only a watchmaker opens a repair",
    after.repairs.all_changes(before.repairs, (_, was, _) => {
      was is not none or tx.role >= roles.watchmaker
    }),
  )
  proved require opened_by_shop

  // Most rules are about edits, so without this a repair could arrive already agreed to.
  starts_blank = tx.keeps_rule(
    "a repair starts blank, under its owner's id",
    all_added(before, after, (owner, added) => {
      added.owner.id == owner
        and added.estimates.is_empty()
        and added.parts.is_empty()
        and added.closed is none
        and added.payments.is_empty()
    }),
  )
  proved require starts_blank
}

// What can no longer change, once it's on the record or the repair is closed.
fn history_rules(before: State, after: State, edit tx: Tx) {
  rewrites_nothing = tx.keeps_rule(
    "the record is never rewritten",
    all_edits(before, after, (was, now) => history.rewrites_nothing(was, now)),
  )
  proved require rewrites_nothing

  respects_closing = tx.keeps_rule(
    "a closed repair only takes money, its handover and a manager's lowering of its bill",
    all_edits(before, after, (was, now) => {
      history.respects_closing(was, now, tx.role >= roles.manager)
    }),
  )
  proved require respects_closing
}

// Who may make each kind of entry, and in whose name.
fn author_rules(before: State, after: State, edit tx: Tx) {
  owner_decides = tx.keeps_rule(
    "nobody decides for the owner",
    all_edits(before, after, (was, now) => {
      tx.user_id == was.owner.id or history.has_same_decisions(was, now)
    }),
  )
  proved require owner_decides

  shop_records = tx.keeps_rule(
    "only a watchmaker records the shop's side",
    all_edits(before, after, (was, now) => {
      tx.role >= roles.watchmaker or history.has_same_entries(was, now)
    }),
  )
  proved require shop_records

  // This doesn't call `access.stamp_of`, so that one slip can't be in both.
  name = tx.members.get(tx.user_id)?.name else ""
  stamp = Stamp { by: Person { id: tx.user_id, name }, at: tx.now }
  is_stamped = tx.keeps_rule(
    "each entry says who made it, and when",
    all_added(before, after, (_, added) => added.opened == stamp)
      and all_edits(before, after, (was, now) => history.is_stamped(was, now, stamp)),
  )
  proved require is_stamped
}

// Payments, moves, and what's owed when a watch leaves.
fn money_rules(before: State, after: State, edit tx: Tx) {
  takes_no_overpayment = tx.keeps_rule(
    "no payment goes past the estimate or the final bill",
    all_edits(before, after, (was, now) => history.takes_no_overpayment(was, now)),
  )
  proved require takes_no_overpayment

  credit_stays_with_owner = tx.keeps_rule(
    "no credit is moved to someone else's repair",
    all_edits(before, after, (from_was, from) => {
      all_edits(before, after, (to_was, to) => {
        from.owner.id == to.owner.id
          or not (history.adds_money(from_was, from, :refund)
            and history.adds_money(to_was, to, :payment))
      })
    }),
  )
  proved require credit_stays_with_owner

  // This is only checked here, since a proof that follows the link times out for other routes.
  // `payments.void_entry` proves it, and nothing else voids money.
  tx.guard_rule("a move's two entries are voided together", all_edits(before, after, (was, now) => {
    every at, entry in now.payments {
      entry.voided == was.payments.get(at)?.voided or is_voided_like_other_half(after, entry)
    }
  }))

  hands_over_fairly = tx.keeps_rule(
    "only a manager lets a watch go with money owing",
    all_edits(before, after, (was, now) => {
      history.hands_over_fairly(was, now, tx.role >= roles.manager)
    }),
  )
  proved require hands_over_fairly
}

// These are only checked, since a proof doesn't know that a change begins with no roles set. The
// role that the settings give a new manager isn't among them.
fn staff_rules(before: State, after: State, edit tx: Tx) {
  tx.guard_rule(
    "no request makes anyone a manager",
    tx.members.new_roles().all(new => new.role < roles.manager),
  )

  tx.guard_rule(
    "a change of staff changes no repair",
    tx.members.new_roles().is_empty()
      or after.repairs.all_changes(before.repairs, (_, _, _) => false),
  )
}

// This is true of any entry that isn't half of a move.
fn is_voided_like_other_half(state: State, entry: Payment) -> Bool {
  link = entry.other_half else return true
  stored = state.repairs.get(link.repair_id) else return false
  stored.read(private_rows.read_as(stored.owner)) is some(other)
    and other.payments.get(link.at)?.voided == entry.voided
}

// Returns whether `rule` is true of each new repair, and the owner that it's stored under.
inline fn all_added(before: State, after: State, rule: fn(Str, Repair) -> Bool) -> Bool {
  after.repairs.all_changes(before.repairs, (_, was, now) => {
    (none, some(stored)) = (was, now) else return true
    stored.read(private_rows.read_as(stored.owner)) is some(added) and rule(stored.owner, added)
  })
}

// Returns whether `rule` is true of each repair that was edited, as it was and as it is now.
inline fn all_edits(before: State, after: State, rule: fn(Repair, Repair) -> Bool) -> Bool {
  after.repairs.all_changes(before.repairs, (_, old_row, new_row) => {
    (some(was), some(now)) = (old_row, new_row) else return true
    reader = private_rows.read_as(was.owner)
    was.read(reader) is some(old_repair)
      and now.read(reader) is some(new_repair)
      and rule(old_repair, new_repair)
  })
}
