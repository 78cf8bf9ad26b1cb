import server/saved_state
import ./state { database }

type Role = Int where 0 <= it <= 6
type Roles = List<Role> where it.size <= 8

fn with_members(held: Roles) -> saved_state.Tx {
  var tx = saved_state.fake_tx("", Moment.epoch())
  for at, role in held {
    member = members.add_account(edit tx, "member{at}", members.no_password(), database)
    members.set_role(edit tx, member.id, role, members.allowed_by_app(), database)
  }

  tx
}

test "a new manager is above every member, on whichever page they are" (held: Roles) {
  added = for_new_manager(with_members(held).members, page_size: each(1, 3, 1_000))
  expect added >= manager and held.all(role => role < added)
}

test "each of the staff is found once, on whichever page they are" (held: Roles) {
  var expected = List<(Text, Int)>()
  for at, role in held {
    if role > 0 { expected.push(("member{at}", role)) }
  }

  found = staff_among(with_members(held).members, page_size: each(1, 3, 1_000))
  expect found.map(member => (copy member.name, member.role)).sorted() == expected
}
