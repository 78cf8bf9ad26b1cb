// Who is asking, and which repairs they may reach.
import server/saved_state { Tx }
import ./record/stamp { Person, Stamp }

// Signs an entry in the record. It comes from the change, so a request can't name someone else.
pub fn stamp_of(tx: Tx) -> Stamp {
  claim result.by.id == tx.user_id

  member = tx.members.get(tx.user_id) else panic("only members change a repair")
  Stamp { by: Person { id: tx.user_id, name: member.name }, at: tx.now }
}
