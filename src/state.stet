// The stored data, and the rules that every change to it has to pass.
import server/private_rows { Private }
import server/saved_state { Tx }
import server/store
import ./record/history
import ./record/payment { Payment }
import ./record/repair { Repair, Waiting }
import ./record/stamp { Person, Stamp }
import ./roles

pub data RepairIndexes {
  owner: store.Index<Text>,
  status: store.Index<Text>,
  waiting: store.Index<Text>,
}

pub RepairIndexes is store.Indexes<Text, Private<Repair>> {
  fn add_keys(edit self, _id: Text, stored: Private<Repair>) {
    @owner.add(stored.owner)
    @status.add(stored.read_for_index(@status).status().name)
    repair = stored.read_for_index(@waiting)
    for waiting in Waiting.all {
      if repair.is_waiting_for(waiting) { @waiting.add(waiting.name) }
    }
  }
}

// A repair is one row, so each rule about it is checked and saved in one step.
pub type State {
  pub repairs: store.Table<Text, Private<Repair>, store.InMemory, RepairIndexes> = store.Table(),
}

pub State is store.Tables

pub const database = saved_state.Database<State>.new()

pub State is saved_state.Stored {
  keeps_members = true

  fn rules(before: State, after: State, edit tx: Tx) {
    State { repairs } = after  // A new table won't compile until it's listed here.

    stays_with_owner = repairs.all_changes(before.repairs, (_, was, now) => {
      was is none or was?.owner == now?.owner
    })

    kept_owner =
      tx.keeps_rule("a repair is never removed, or given to someone else", stays_with_owner)
    proved require kept_owner

    opened_by_shop = repairs.all_changes(before.repairs, (_, was, _) => {
      was is not none or tx.role >= roles.watchmaker
    })

    kept_opening = tx.keeps_rule("only a watchmaker opens a repair", opened_by_shop)
    proved require kept_opening

    // The rules below are about edits, so without this a repair could arrive already agreed to.
    starts_blank = all_added(before, after, (owner, added) => {
      added.owner.id == owner
        and added.estimates.is_empty()
        and added.parts.is_empty()
        and added.closed is none
        and added.payments.is_empty()
    })

    kept_blank = tx.keeps_rule("a repair starts blank, under its owner's id", starts_blank)
    proved require kept_blank

    only_grows = all_edits(before, after, (was, now) => history.is_kept(was, now))
    kept_history = tx.keeps_rule("the record is never rewritten", only_grows)
    proved require kept_history

    owner_decides = all_edits(before, after, (was, now) => {
      tx.user_id == was.owner.id or history.has_same_decisions(was, now)
    })

    kept_consent = tx.keeps_rule("nobody decides for the owner", owner_decides)
    proved require kept_consent

    shop_records = all_edits(before, after, (was, now) => {
      tx.role >= roles.watchmaker or history.has_same_entries(was, now)
    })

    kept_shop_side = tx.keeps_rule("only a watchmaker records the shop's side", shop_records)
    proved require kept_shop_side

    bill_stands = all_edits(before, after, (was, now) => {
      history.respects_final_bill(was, now, tx.role >= roles.manager)
    })

    kept_bill =
      tx.keeps_rule("a closed bill never rises, and only a manager lowers it", bill_stands)
    proved require kept_bill

    within_limit = all_edits(before, after, (was, now) => history.takes_no_overpayment(was, now))
    kept_limit = tx.keeps_rule("no payment goes past the estimate or the final bill", within_limit)
    proved require kept_limit

    credit_stays = all_edits(before, after, (from_was, from) => {
      all_edits(before, after, (to_was, to) => {
        from.owner.id == to.owner.id
          or not (history.adds_money(from_was, from, :refund)
            and history.adds_money(to_was, to, :payment))
      })
    })

    kept_credit = tx.keeps_rule("no credit is moved to someone else's repair", credit_stays)
    proved require kept_credit

    // This is only checked here, since a proof that follows the link times out for other routes.
    // `payments.void_entry` proves it, and nothing else voids money.
    undoes_whole = all_edits(before, after, (was, now) => {
      every at, entry in now.payments {
        entry.voided == was.payments.get(at)?.voided or is_voided_like_other_half(after, entry)
      }
    })

    tx.guard_rule("a move's two entries are voided together", undoes_whole)

    leaves_paid_for = all_edits(before, after, (was, now) => {
      history.hands_over_fairly(was, now, tx.role >= roles.manager)
    })

    kept_watch = tx.keeps_rule("only a manager lets a watch go with money owing", leaves_paid_for)
    proved require kept_watch

    // This doesn't call `access.stamp_of`, so that one slip can't be in both.
    name = tx.members.get(tx.user_id)?.name else ""
    stamp = Stamp { by: Person { id: tx.user_id, name }, at: tx.now }
    is_stamped = all_added(before, after, (_, added) => added.opened == stamp)
      and all_edits(before, after, (was, now) => history.is_stamped(was, now, stamp))

    kept_stamps = tx.keeps_rule("each entry says who made it, and when", is_stamped)
    proved require kept_stamps

    // These two are only checked, since a proof doesn't know that a change begins with no roles
    // set. The role that the settings give a new manager isn't among them.
    makes_no_manager = tx.members.new_roles().all(new => new.role < roles.manager)
    tx.guard_rule("no request makes anyone a manager", makes_no_manager)

    leaves_repairs =
      tx.members.new_roles().is_empty() or repairs.all_changes(before.repairs, (_, _, _) => false)
    tx.guard_rule("a change of staff changes no repair", leaves_repairs)
  }
}

// This is true of any entry that isn't half of a move.
fn is_voided_like_other_half(state: State, entry: Payment) -> Bool {
  link = entry.other_half else return true
  stored = state.repairs.get(link.repair_id) else return false
  stored.read(private_rows.read_as(stored.owner)) is some(other)
    and other.payments.get(link.at)?.voided == entry.voided
}

// Returns whether `rule` is true of each new repair, and the owner that it's stored under.
inline fn all_added(before: State, after: State, rule: fn(Str, Repair) -> Bool) -> Bool {
  after.repairs.all_changes(before.repairs, (_, was, now) => {
    (none, some(stored)) = (was, now) else return true
    stored.read(private_rows.read_as(stored.owner)) is some(added) and rule(stored.owner, added)
  })
}

// Returns whether `rule` is true of each repair that was edited, as it was and as it is now.
inline fn all_edits(before: State, after: State, rule: fn(Repair, Repair) -> Bool) -> Bool {
  after.repairs.all_changes(before.repairs, (_, old_row, new_row) => {
    (some(was), some(now)) = (old_row, new_row) else return true
    reader = private_rows.read_as(was.owner)
    was.read(reader) is some(old_repair)
      and now.read(reader) is some(new_repair)
      and rule(old_repair, new_repair)
  })
}
