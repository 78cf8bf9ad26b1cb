// The route that puts one repair's credit towards another.
import json { Json }
import server/http { Created, Reply, Request, Response, Staff }
import server/private_rows
import server/saved_state { Tx }
import server/verbs { Verbs }
import ../access
import ../record/history
import ../record/payment { Amount, Kind }
import ../record/repair { Move }
import ../record/stamp { Stamp }
import ../state { State }
import ./changes

pub fn add_routes(edit router: http.Router<Text>) {
  router.write("POST /repairs/:id/move-credit", move_credit)
}

data Destination is Json { to: Text }
data Moved is Json { amount_cents: Amount }

fn move_credit(
  caller: Staff<Text>,
  request: Request,
  id: Str,
  destination: Destination,
) -> Response {
  changes.transact(caller, request, (state, tx) => {
    Created(Moved { amount_cents: move_between(edit state, tx, id, destination.to) }).respond()
  })
}

fn move_between(edit state: State, tx: Tx, from_id: Str, to_id: Str) -> Amount {
  // Both entries are stored, for the amount that's reported and for one owner, or neither is.
  claim if succeeds {
    stores(old state, state, from_id, :refund, result, access.stamp_of(tx))
      and stores(old state, state, to_id, :payment, result, access.stamp_of(tx))
      and state.repairs.row(from_id)?.owner == state.repairs.row(to_id)?.owner
  }

  // Each names the other, so that they're voided together.
  claim if succeeds {
    is_linked(state, from_id, to_id) and is_linked(state, to_id, from_id)
  }

  claim every id: Text {
    (succeeds and (id == from_id or id == to_id))
      or identical(state.repairs.row(id), (old state).repairs.row(id))
  }

  changes.apply_to_both(edit state, tx, from_id, to_id, (from, to, signer) => {
    from.move_credit(edit to, Move { from_id, to_id }, signer.stamp)
  })
}

// The stored repair has gained this entry, within the limit on payments, and nothing else.
spec fn stores(before: State, after: State, id: Str, kind: Kind, cents: Int, stamp: Stamp) -> Bool {
  (some(was), some(now)) = (before.repairs.row(id), after.repairs.row(id)) else return false
  reader = private_rows.read_as(was.owner)
  (some(old_repair), some(new_repair)) = (was.read(reader), now.read(reader)) else return false
  now.owner == was.owner
    and new_repair.owner.id == now.owner
    and repair.gains_entry(old_repair, new_repair, kind, cents, stamp)
    and history.takes_no_overpayment(old_repair, new_repair)
}

spec fn is_linked(state: State, id: Str, other_id: Str) -> Bool {
  (some(row), some(other_row)) =
    (state.repairs.row(id), state.repairs.row(other_id)) else return false
  reader = private_rows.read_as(row.owner)
  (some(one), some(other)) = (row.read(reader), other_row.read(reader)) else return false
  repair.ends_linked_to(one, other, other_id)
}
