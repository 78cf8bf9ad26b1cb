// Who is asking, and which repairs they may reach.
import error
import server/http
import server/members
import server/private_rows { Private }
import server/saved_state { Tx }
import ./record/repair { Repair }
import ./record/stamp { Person, Stamp }
import ./roles
import ./state { State }

// Who is asking. The fields are private, so that a handler can't make one up.
pub check Viewer { id: Text, role: Int }

pub fn viewer_for(caller: http.SignedIn<Text>) -> Viewer {
  claim result.id == caller.id and result.role == caller.role

  Viewer { id: caller.id, role: caller.role }
}

// Who a change is for. Use this inside one, so that a proof of the store's rules knows it too.
pub fn writer_for(tx: Tx) -> Viewer {
  claim result.id == tx.user_id and result.role == tx.role

  Viewer { id: tx.user_id, role: tx.role }
}

// Returns the customer whose repairs the viewer is limited to, or none for a watchmaker.
pub fn Viewer.only_customer(self) -> Str? {
  if @role >= roles.watchmaker { none } else { @id }
}

// Returns none if the viewer may not see this repair.
pub fn read_repair(viewer: Viewer, stored: Private<Repair>) -> read Repair? {
  claim (result is not none) == (viewer.id == stored.owner or viewer.role >= roles.watchmaker)

  if viewer.only_customer() is some(customer) and customer != stored.owner { return none }
  stored.read(private_rows.read_as(stored.owner))
}

// Someone else's repair gets 404, as if it didn't exist.
pub fn find_repair(state: State, viewer: Viewer, id: Str) -> Repair {
  stored = error.found(state.repairs.get(id))
  repair = error.found(read_repair(viewer, stored))
  if repair.owner.id != stored.owner { panic("a repair is stored under its owner") }
  repair
}

pub fn check_manager(caller: http.Staff<Text>) {
  claim succeeds == (caller.role >= roles.manager)

  if caller.role < roles.manager { fail error.forbidden("Only the manager can do that.") }
}

pub fn as_manager(caller: http.Staff<Text>) -> members.Permission {
  claim succeeds == (caller.role >= roles.manager)

  check_manager(caller)
  members.as_staff(caller)
}

// Signs an entry in the record. It comes from the change, so a request can't name someone else.
pub fn stamp_of(tx: Tx) -> Stamp {
  claim result.by.id == tx.user_id

  member = tx.members.get(tx.user_id) else panic("only members change a repair")
  Stamp { by: Person { id: tx.user_id, name: member.name }, at: tx.now }
}

// What a change to a repair is told about whoever is making it.
pub data Signer { stamp: Stamp, is_manager: Bool }

pub fn signer_of(tx: Tx) -> Signer {
  Signer { stamp: stamp_of(tx), is_manager: tx.role >= roles.manager }
}
