// A member's role. Each includes those below it, and everyone signs up as a customer.
// A proof only knows that `Staff` are above 0, so the store's rules need `watchmaker` to be 1.
import server/members { Member, Members }

pub const customer = 0
pub const watchmaker = 1

// The lowest role of a manager. The first releases gave it to them all.
pub const manager = 2

// Staff can only change the role of someone below them, so a new manager goes above everyone.
// Nobody can lower the highest role, so no two are given the same one. This reads a page at a time,
// since a nearly full server has no room to copy every member.
pub fn for_new_manager(everyone: Members, page_size: Int = 1_000) -> Int {
  var role = manager, cursor = ""
  loop {
    page = everyone.list(cursor, page_size)
    for member in page.items { role = max(role, member.role + 1) }
    cursor = page.next else return role
  }
}

// Returns every watchmaker and manager. This too reads a page at a time.
pub fn staff_among(everyone: Members, page_size: Int = 1_000) -> List<Member> {
  var staff = List<Member>(), cursor = ""
  loop {
    page = everyone.list(cursor, page_size)
    staff.append(page.items.filter(member => member.role >= watchmaker))
    cursor = page.next else return staff
  }
}
