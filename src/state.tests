// These tests break each rule in `State.rules` on purpose. The routes never do, so nothing else
// would notice if a rule were weakened or removed.
import ./record/samples { repair_of }

// Returns whether the rules let `user` replace a stored repair. Walt is the only watchmaker.
fn is_allowed(user: Str, was: Repair?, now: Repair?) -> Bool {
  var before = State {}
  if was is some(repair) { before.repairs.put("1", Private(repair.owner.id, repair)) }

  var after = copy before
  match now {
    some(repair) => after.repairs.put("1", Private(repair.owner.id, repair))
    none => after.repairs.remove("1")
  }

  role = if user == "walt" { roles.watchmaker } else { roles.customer }
  var tx = saved_state.fake_tx(user, Moment.epoch(), role)
  saved_state.run_rules(before, after, edit tx)
  tx.broken_rule is none
}

test "a repair is never removed, or given to someone else" {
  expect not is_allowed(each("ann", "walt"), repair_of("ann"), none)
  expect not is_allowed(each("ann", "walt"), repair_of("ann"), repair_of("walt"))
}

test "only a watchmaker opens a repair" {
  expect is_allowed("walt", none, repair_of("ann"))
  expect not is_allowed("ann", none, repair_of("ann"))
}
