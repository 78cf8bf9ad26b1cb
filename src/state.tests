// These tests break each rule in `State.rules` on purpose. The routes never do, so nothing else
// would notice if a rule were weakened or removed.
import ./record/repair { Closing }
import ./record/samples { answered, by, charged, quoted, repair_of, settled, with_part_out }

// Returns whether the rules let `user` replace a stored repair. Walt is the only watchmaker.
fn is_allowed(user: Str, was: Repair?, now: Repair?) -> Bool {
  var before = State {}
  if was is some(repair) { before.repairs.put("1", Private(repair.owner.id, repair)) }

  var after = copy before
  match now {
    some(repair) => after.repairs.put("1", Private(repair.owner.id, repair))
    none => after.repairs.remove("1")
  }

  role = if user == "walt" { roles.watchmaker } else { roles.customer }
  var tx = saved_state.fake_tx(user, Moment.epoch(), role)
  saved_state.run_rules(before, after, edit tx)
  tx.broken_rule is none
}

test "a repair is never removed, or given to someone else" {
  expect not is_allowed(each("ann", "walt"), repair_of("ann"), none)
  expect not is_allowed(each("ann", "walt"), repair_of("ann"), repair_of("walt"))
}

test "only a watchmaker opens a repair" {
  expect is_allowed("walt", none, repair_of("ann"))
  expect not is_allowed("ann", none, repair_of("ann"))
}

test "a repair can't be opened with the owner's decisions already in it" {
  var consented = with_part_out()
  consented.set_consent(0, true, by("ann"))
  expect not is_allowed("walt", none, answered(:accepted))
  expect not is_allowed("walt", none, consented)
}

test "an estimate and its answer are never rewritten" {
  user = each("ann", "walt")
  expect not is_allowed(user, quoted(), repair_of("ann"))
  expect not is_allowed(user, quoted(200), quoted(900))
  expect not is_allowed(user, answered(:declined), answered(:accepted))
  expect not is_allowed(user, answered(:accepted), quoted())
}

test "only a watchmaker writes an estimate, and only the owner answers it" {
  expect is_allowed("walt", repair_of("ann"), quoted())
  expect not is_allowed("ann", repair_of("ann"), quoted())
  expect is_allowed("ann", quoted(), answered(:accepted))
  expect not is_allowed(each("walt", "bo", ""), quoted(), answered(:accepted))
}

test "only a watchmaker records work, and it's never rewritten" {
  expect is_allowed("walt", answered(:accepted), charged(1))
  expect not is_allowed("ann", answered(:accepted), charged(1))
  expect not is_allowed("walt", charged(1), charged(2))
  expect not is_allowed("walt", charged(1), answered(:accepted))
}

test "only a watchmaker voids work, and for good" {
  var voided = charged(1), cheaper = charged(0)
  voided.void_work(0, "A slip.", by("walt"))
  cheaper.void_work(0, "A slip.", by("walt"))
  expect is_allowed("walt", charged(1), voided)
  expect not is_allowed("ann", charged(1), voided)
  expect not is_allowed("walt", voided, charged(1))
  expect not is_allowed("walt", charged(1), cheaper)
}

test "only a watchmaker accounts for a part, and that's never rewritten" {
  expect is_allowed("walt", repair_of("ann"), with_part_out())
  expect is_allowed("walt", with_part_out(), settled(:returned))
  expect not is_allowed("ann", repair_of("ann"), with_part_out())
  expect not is_allowed("ann", with_part_out(), settled(:returned))
  expect not is_allowed("walt", with_part_out(), repair_of("ann"))
  expect not is_allowed("walt", with_part_out("crown"), with_part_out("screw"))
  expect not is_allowed("walt", settled(:written_off("Lost.")), settled(:returned))
}

test "only the owner gives or withdraws consent" {
  var consented = with_part_out(), withdrawn = with_part_out()
  consented.set_consent(0, true, by("ann"))
  withdrawn.set_consent(0, false, by("ann"))
  expect is_allowed("ann", with_part_out(), consented) and is_allowed("ann", consented, withdrawn)
  expect not is_allowed("walt", with_part_out(), consented)
  expect not is_allowed("walt", repair_of("ann"), consented)
  expect not is_allowed("walt", withdrawn, consented)
}

test "only a watchmaker closes a repair, and then it doesn't change" {
  closing = Closing { outcome: :completed, note: "", recorded: by("walt") }
  var closed = repair_of("ann"), closed_with_quote = quoted()
  closed.close(closing)
  closed_with_quote.close(closing)
  expect is_allowed("walt", repair_of("ann"), closed)
  expect not is_allowed("ann", repair_of("ann"), closed)
  expect not is_allowed("walt", closed, repair_of("ann"))
  expect not is_allowed("walt", closed, closed_with_quote)
}
