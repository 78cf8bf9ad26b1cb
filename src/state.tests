// These tests break each rule in `State.rules` on purpose. The routes never do, so nothing else
// would notice if a rule were weakened or removed. Each names the rule that refuses it, so that
// another can't cover for that one.
import server/members
import ./record/closing { Closing }
import ./record/estimate { Line }
import ./record/payment
import ./record/repair { Move }
import ./record/samples {
  answered, by, charged, ended, gone, paid, quoted, repair_of, settled, with_part_out,
}

const allowed = "allowed"
const stays_put = "a repair is never removed, or given to someone else"
const shop_opens = "only a watchmaker opens a repair"
const opens_blank = "a repair starts blank, under its owner's id"
const never_rewritten = "the record is never rewritten"

const stays_closed =
  "a closed repair only takes money, its handover and a manager's lowering of its bill"

const owner_only = "nobody decides for the owner"
const shop_only = "only a watchmaker records the shop's side"
const no_overpayment = "no payment goes past the estimate or the final bill"
const own_credit = "no credit is moved to someone else's repair"
const voided_together = "a move's two entries are voided together"
const manager_only = "only a manager lets a watch go with money owing"
const true_stamps = "each entry says who made it, and when"
const no_new_manager = "no request makes anyone a manager"
const staff_alone = "a change of staff changes no repair"

// A change that this user is making. Walt is a watchmaker, and Meg is the manager.
fn change_by(user: Str) -> Tx {
  role = match user {
    "meg" => roles.manager
    "walt" => roles.watchmaker
    else => roles.customer
  }

  saved_state.fake_tx(user, Moment.epoch(), role)
}

// Returns the first rule that stops this change.
fn verdict_on(take tx: Tx, before: State, after: State) -> Text {
  saved_state.run_rules(before, after, edit tx)
  if tx.broken_rule is some(rule) { "{rule.text()}" } else { allowed }
}

// Returns the first rule that stops `user` replacing a stored repair.
fn verdict(user: Str, was: Repair?, now: Repair?) -> Text {
  var before = State {}
  if was is some(repair) { before.repairs.put("1", Private(repair.owner.id, repair)) }

  var after = copy before
  match now {
    some(repair) => after.repairs.put("1", Private(repair.owner.id, repair))
    none => after.repairs.remove("1")
  }

  verdict_on(change_by(user), before, after)
}

test "a repair is never removed, or given to someone else" {
  expect verdict(each("ann", "walt"), repair_of("ann"), none) == stays_put
  expect verdict(each("ann", "walt"), repair_of("ann"), repair_of("walt")) == stays_put
}

test "only a watchmaker opens a repair" {
  expect verdict("walt", none, repair_of("ann")) == allowed
  expect verdict("ann", none, repair_of("ann")) == shop_opens
}

test "a repair can't be opened with the owner's decisions already in it, or already closed" {
  var consented = with_part_out(), closed = repair_of("ann")
  consented.set_consent(0, true, by("ann"))
  closed.close(Closing { outcome: :completed, note: "", recorded: by("walt") })
  expect verdict("walt", none, answered(:accepted)) == opens_blank
  expect verdict("walt", none, consented) == opens_blank
  expect verdict("walt", none, closed) == opens_blank
}

test "a repair can't be stored under someone other than its owner" {
  var after = State {}
  after.repairs.put("1", Private("bo", repair_of("ann")))
  expect verdict_on(change_by("walt"), State {}, after) == opens_blank
}

test "a repair's owner and watch are never renamed" {
  renamed = Repair(Person { id: "ann", name: "bo" }, "Omega", by("walt"))
  expect verdict("walt", repair_of("ann"), renamed) == never_rewritten
  expect verdict("walt", repair_of("ann"), Repair(by("ann").by, "Seiko", by("walt")))
    == never_rewritten
}

test "an estimate and its answer are never rewritten" {
  user = each("ann", "walt")
  expect verdict(user, quoted(), repair_of("ann")) == never_rewritten
  expect verdict(user, quoted(200), quoted(900)) == never_rewritten
  expect verdict(user, quoted(), quoted(note: "Parts are extra.")) == never_rewritten
  expect verdict(user, answered(:declined), answered(:accepted)) == never_rewritten
  expect verdict(user, answered(:accepted), quoted()) == never_rewritten
}

test "only a watchmaker writes an estimate, and only the owner answers it" {
  expect verdict("walt", repair_of("ann"), quoted()) == allowed
  expect verdict("ann", repair_of("ann"), quoted()) == shop_only
  expect verdict("ann", quoted(), answered(:accepted)) == allowed
  expect verdict(each("walt", "bo", ""), quoted(), answered(:accepted)) == owner_only
}

test "only a watchmaker records work, and it's never rewritten" {
  expect verdict("walt", answered(:accepted), charged(1)) == allowed
  expect verdict("ann", answered(:accepted), charged(1)) == shop_only
  expect verdict("walt", charged(1), charged(2)) == never_rewritten
  expect verdict("walt", charged(1), answered(:accepted)) == never_rewritten
}

test "only a watchmaker voids work, and for good" {
  var voided = charged(1), cheaper = charged(0)
  voided.void_work(0, "A slip.", false, by("walt"))
  cheaper.void_work(0, "A slip.", false, by("walt"))
  expect verdict("walt", charged(1), voided) == allowed
  expect verdict("ann", charged(1), voided) == shop_only
  expect verdict("walt", voided, charged(1)) == never_rewritten
  expect verdict("walt", charged(1), cheaper) == never_rewritten
}

test "only a watchmaker accounts for a part, and that's never rewritten" {
  expect verdict("walt", repair_of("ann"), with_part_out()) == allowed
  expect verdict("walt", with_part_out(), settled(:returned)) == allowed
  expect verdict("ann", repair_of("ann"), with_part_out()) == shop_only
  expect verdict("ann", with_part_out(), settled(:returned)) == shop_only
  expect verdict("walt", with_part_out(), repair_of("ann")) == never_rewritten
  expect verdict("walt", with_part_out("crown"), with_part_out("screw")) == never_rewritten
  expect verdict("walt", settled(:written_off("Lost.")), settled(:returned)) == never_rewritten
}

test "only the owner gives or withdraws consent" {
  var consented = with_part_out(), withdrawn = with_part_out()
  consented.set_consent(0, true, by("ann"))
  withdrawn.set_consent(0, false, by("ann"))
  expect verdict("ann", with_part_out(), consented) == allowed
  expect verdict("ann", consented, withdrawn) == allowed
  expect verdict("walt", with_part_out(), consented) == owner_only
  expect verdict("walt", repair_of("ann"), consented) == owner_only
  expect verdict("walt", withdrawn, consented) == owner_only

  // Even the owner withdraws it by a stamped entry.
  expect verdict("ann", consented, with_part_out()) == true_stamps

  // Once the part is settled, their word stands.
  consented.settle_part(0, :returned, by("walt"))
  withdrawn.settle_part(0, :returned, by("walt"))
  expect verdict("ann", consented, withdrawn) == never_rewritten
}

test "only a watchmaker closes a repair, and then its estimates don't change" {
  closing = Closing { outcome: :completed, note: "", recorded: by("walt") }
  var closed = repair_of("ann"), closed_with_quote = quoted()
  closed.close(closing)
  closed_with_quote.close(closing)
  expect verdict("walt", repair_of("ann"), closed) == allowed
  expect verdict("ann", repair_of("ann"), closed) == shop_only
  expect verdict("walt", closed, repair_of("ann")) == never_rewritten
  expect verdict("walt", closed, closed_with_quote) == stays_closed
}

test "only a watchmaker records money, even after closing, and it's never rewritten" {
  unpaid = each(charged(5), ended(charged(5)))
  expect verdict("walt", unpaid, paid(unpaid, 2)) == allowed
  expect verdict("ann", unpaid, paid(unpaid, 2)) == shop_only
  expect verdict("walt", paid(unpaid, 2), unpaid) == never_rewritten
  expect verdict("walt", paid(unpaid, 2), paid(unpaid, 3)) == never_rewritten
}

test "only a watchmaker voids a payment, and for good" {
  var voided = paid(charged(5), 2), smaller = paid(charged(5), 1), reworded = paid(charged(5), 2)
  voided.void_payment(0, "A slip.", by("walt"))
  smaller.void_payment(0, "A slip.", by("walt"))
  reworded.void_payment(0, "Forged.", by("walt"))
  expect verdict("walt", paid(charged(5), 2), voided) == allowed
  expect verdict("ann", paid(charged(5), 2), voided) == shop_only
  expect verdict("walt", voided, each(paid(charged(5), 2), reworded)) == never_rewritten
  expect verdict("walt", paid(charged(5), 2), smaller) == never_rewritten
}

test "a payment doesn't let anything else onto a closed repair" {
  var more = charged(5), ending = Closing { outcome: :completed, note: "", recorded: by("walt") }
  extra = each("work", "voiding", "part", "ending")
  match extra {
    "work" => more.record_work("clean", 1, "", by("walt"))
    "voiding" => more.void_work(0, "A slip.", false, by("walt"))
    "part" => {
      more.record_removal("crown", by("walt"))
      more.settle_part(0, :returned, by("walt"))
    }
    else => ending.outcome = :canceled
  }

  more = paid(more, 1)
  more.close(ending)
  expect verdict("walt", ended(charged(5)), more)
    == if extra == "ending" { never_rewritten } else { stays_closed }
}

test "only a manager voids a charge on a closed repair, and not even they add or restore one" {
  (user, closed) = (each("meg", "walt"), ended(charged(5)))
  var voided = copy closed, recharged = charged(5)
  voided.void_work(0, "Not done.", true, by(user))
  expect verdict(user, closed, voided) == if user == "meg" { allowed } else { stays_closed }
  expect verdict(user, voided, closed) == never_rewritten

  recharged.void_work(0, "Not done.", true, by(user))
  recharged.record_work("clean", 1, "", by(user))
  expect verdict(user, closed, ended(recharged)) == stays_closed
}

test "no payment goes past the accepted estimate, or the bill once it's closed" {
  overpaid = ended(paid(charged(5), 7))
  expect verdict("walt", ended(charged(5)), ended(paid(charged(5), 5))) == allowed
  expect verdict("walt", ended(charged(5)), ended(paid(charged(5), 6))) == no_overpayment
  expect verdict("walt", paid(charged(5), 7), overpaid) == allowed
  expect verdict("walt", overpaid, paid(overpaid, 1, :refund)) == allowed

  // Here a deposit of 200 arrives after Ann has accepted less.
  var unpaid = answered(:accepted), prepaid = paid(answered(:accepted), 200)
  price_cents = each(199, 200)
  revision = Line { item: "clean", kind: :task, price_cents }
  unpaid.write_estimate([revision], "", by("walt"))
  prepaid.write_estimate([revision], "", by("walt"))
  unpaid.answer(1, :accepted, by("ann"))
  prepaid.answer(1, :accepted, by("ann"))
  expect verdict("walt", unpaid, prepaid)
    == if price_cents < 200 { no_overpayment } else { allowed }
}

test "no change refunds one owner and pays for another" {
  (owner, kind) = (each("ann", "bo"), each(payment.Kind.all))
  var other = repair_of(owner)
  other.write_estimate([Line { item: "clean", kind: :task, price_cents: 9 }], "", by("walt"))
  other.answer(0, :accepted, by(owner))
  (anns, other_id) = (paid(charged(5), 7), each("0", "2"))

  var before = State {}
  before.repairs.put("1", Private("ann", anns))
  before.repairs.put(other_id, Private(owner, other))
  var after = copy before
  after.repairs.put("1", Private("ann", paid(anns, 2, kind)))
  after.repairs.put(other_id, Private(owner, paid(other, 2)))

  expect verdict_on(change_by("walt"), before, after)
    == if owner == "bo" and kind is :refund { own_credit } else { allowed }
}

test "no change voids one entry of a move, unless it voids the other in the same words" {
  var from = ended(paid(charged(5), 7)), to = answered(:accepted)
  _ = from.move_credit(edit to, Move { from_id: "1", to_id: "2" }, by("walt"))
  var before = State {}
  before.repairs.put("1", Private("ann", from))
  before.repairs.put("2", Private("ann", to))

  reasons: List<Text?> = [none, "A slip.", "Forged."]
  (for_refund, for_payment) = (each(reasons), each(reasons))
  if for_refund is some(why) { from.void_payment(1, why, by("walt")) }
  if for_payment is some(why) { to.void_payment(0, why, by("walt")) }
  var after = copy before
  after.repairs.put("1", Private("ann", from))
  after.repairs.put("2", Private("ann", to))

  expect verdict_on(change_by("walt"), before, after)
    == if for_refund == for_payment { allowed } else { voided_together }
}

test "only a watchmaker hands a watch over, and that's never rewritten" {
  ready = ended(charged(0))
  expect verdict("walt", ready, gone(ready)) == allowed
  expect verdict("ann", ready, gone(ready, "ann")) == shop_only
  expect verdict("walt", gone(ready), each(ready, gone(ready, why: "A gift."))) == never_rewritten
}

test "only a manager lets a watch go with money owing, and its handover says how much" {
  owing = ended(charged(1))
  expect verdict("meg", owing, gone(owing, "meg", "On account")) == allowed
  expect verdict("walt", owing, gone(owing, "walt", "On account")) == manager_only

  // Each of these has the balance from before its change's last step.
  expect verdict("walt", owing, paid(gone(paid(owing, 1)), 1, :refund)) == manager_only
  prepaid = ended(paid(charged(1), 3))
  expect verdict("walt", prepaid, paid(gone(prepaid), 1, :refund)) == manager_only
}

type Entry =
  | opening
  | estimate
  | answer
  | work
  | voiding
  | removal
  | consent
  | settlement
  | closing
  | payment
  | payment_voiding
  | handover

// Returns Ann's repair before and after it gets an entry with this stamp.
fn with_entry(entry: Entry, stamp: Stamp) -> (Repair?, Repair) {
  was = match entry {
    :answer => quoted()
    :consent | :settlement => with_part_out()
    :payment_voiding => paid(charged(1), 1)
    :handover => ended(charged(0))
    else => charged(1)
  }

  var now = copy was
  match entry {
    :opening => return (none, Repair(by("ann").by, "Omega", stamp))
    :estimate =>
      now.write_estimate([Line { item: "clean", kind: :task, price_cents: 9 }], "", stamp)
    :answer => now.answer(0, :accepted, stamp)
    :work => now.record_work("clean", 1, "", stamp)
    :voiding => now.void_work(0, "A slip.", false, stamp)
    :removal => now.record_removal("crown", stamp)
    :consent => now.set_consent(0, true, stamp)
    :settlement => now.settle_part(0, :returned, stamp)
    :closing => now.close(Closing { outcome: :completed, note: "", recorded: stamp })
    :payment => now.record_payment(:payment, 1, :cash, "", stamp)
    :payment_voiding => now.void_payment(0, "A slip.", stamp)
    :handover => now.hand_over("Ann", none, false, stamp)
  }

  (was, now)
}

test "no entry can be made in another's name, or at another time" {
  entry = each(Entry.all)
  user = if entry is :answer | :consent { "ann" } else { "walt" }
  honest = by(user)
  var stamps: List<Stamp> = [
    honest,
    Stamp { ..honest, at: honest.at - 1ms },
    Stamp { ..honest, at: honest.at + 1ms },
    Stamp { ..honest, by: Person { id: user, name: "meg" } },
  ]

  // A decision under anyone else's id can't even be built.
  if user == "walt" { stamps.push(by("meg")) }
  for stamp in stamps {
    (was, now) = with_entry(entry, stamp)
    expect verdict(user, was, now) == if stamp == honest { allowed } else { true_stamps }
  }
}

test "no entry is stamped again later, apart from a consent that's given again" {
  entry = each(Entry.all)
  user = if entry is :answer | :consent { "ann" } else { "walt" }
  (_, was) = with_entry(entry, Stamp { ..by(user), at: Moment.epoch() - 1ms })
  (_, now) = with_entry(entry, by(user))
  expect verdict(user, was, now) == if entry is :consent { allowed } else { never_rewritten }
}

// Returns the first rule that stops a manager giving Bo this role, as they change a repair to
// `now`.
fn verdict_on_role(role: Int, now: Repair? = none) -> Text {
  var before = State {}
  before.repairs.put("1", Private("ann", repair_of("ann")))
  var after = copy before
  if now is some(repair) { after.repairs.put("1", Private("ann", repair)) }

  var tx = saved_state.fake_tx("walt", Moment.epoch(), roles.manager + 1)
  bo = members.add_account(edit tx, "bo", members.no_password(), database)
  members.set_role(edit tx, bo.id, role, members.allowed_by_app(), database)
  verdict_on(tx, before, after)
}

test "no request makes anyone a manager" {
  expect verdict_on_role(each(roles.customer, roles.watchmaker)) == allowed
  expect verdict_on_role(roles.manager + each(0, 1)) == no_new_manager
}

test "a change of staff changes no repair" {
  expect verdict_on_role(each(roles.customer, roles.watchmaker), quoted()) == staff_alone
}
