// The routes for the money that has changed hands for a repair.
import json { Json }
import server/http { Created, Reply, Request, Response, Staff }
import server/private_rows
import server/saved_state { Tx }
import server/verbs { Verbs }
import ../access
import ../record/payment { Amount, Kind, Link, Method }
import ../record/repair { Repair, voids_entry }
import ../record/stamp { Stamp }
import ../record/words { Explanation, Note }
import ../state { State }
import ./changes { Number, Reason, change_repair }
import ./views

pub fn add_routes(edit router: http.Router<Text>) {
  router.write("POST /repairs/:id/payments", record_payment)
  router.write("POST /repairs/:id/payments/:number/void", void_payment)
}

data NewPayment is Json { kind: Kind, amount_cents: Amount, method: Method, note: Note = "" }

fn record_payment(caller: Staff<Text>, request: Request, id: Str, new: NewPayment) -> Response {
  claim before Repair.record_payment(_, kind, amount_cents, method, note, _) {
    kind == new.kind
      and amount_cents == new.amount_cents
      and method == new.method
      and note == new.note
  }

  change_repair(caller, request, id, (repair, signer) => {
    repair.record_payment(new.kind, new.amount_cents, new.method, new.note, signer.stamp)
    Created(views.of_payment(repair, repair.payments.size - 1)).respond()
  })
}

fn void_payment(
  caller: Staff<Text>,
  request: Request,
  id: Str,
  number: Number,
  reason: Reason,
) -> Response {
  claim before void_entry(_, _, repair_id, at, explanation) {
    repair_id == id and at == number - 1 and explanation == reason.explanation
  }

  changes.transact(caller, request, (state, tx) => {
    http.json_of(200, void_entry(edit state, tx, id, number - 1, reason.explanation))
  })
}

// Voids a payment or a refund, along with its other half if it's one of a move's.
fn void_entry(
  edit state: State,
  tx: Tx,
  id: Str,
  at: Int,
  explanation: Explanation,
) -> views.PaymentView {
  // The entry that was named is voided as it was sent, and so is any other half, which names it.
  claim if succeeds {
    voids(old state, state, id, at, explanation, access.stamp_of(tx))
  }

  claim if succeeds and other_half(old state, id, at) is some(link) {
    voids(old state, state, link.repair_id, link.at, explanation, access.stamp_of(tx))
      and other_half(old state, link.repair_id, link.at) is some(way_back)
      and way_back.repair_id == id
      and way_back.at == at
  }

  claim if succeeds {
    every any_id: Text {
      any_id == id
        or other_half(old state, id, at)?.repair_id == any_id
        or identical(state.repairs.row(any_id), (old state).repairs.row(any_id))
    }
  }

  (view, linked) = changes.apply(edit state, tx, id, (repair, signer) => {
    repair.void_payment(at, explanation, signer.stamp)
    (views.of_payment(repair, at), copy repair.payments[at].other_half)
  })

  prove linked == other_half(old state, id, at)
  if linked is some(link) {
    spec between = state
    changes.apply(edit state, tx, link.repair_id, (other, signer) => {
      way_back = other.payments.get(link.at)?.other_half
      if link.repair_id == id or way_back != (Link { repair_id: id, at }) {
        panic("a move's entries are on two repairs, and name each other")
      }

      other.void_payment(link.at, explanation, signer.stamp)
    })

    // The first voiding left the other repair alone, so the second starts from it as it was.
    prove identical(between.repairs.row(link.repair_id), (old state).repairs.row(link.repair_id))
    prove voids(between, state, link.repair_id, link.at, explanation, access.stamp_of(tx))
  }

  view
}

spec fn other_half(state: State, id: Str, at: Int) -> Link? {
  row = try state.repairs.row(id)
  repair = try row.read(private_rows.read_as(row.owner))
  repair.payments.get(at)?.other_half
}

// The stored repair has had this entry voided, and nothing else changed.
spec fn voids(
  before: State,
  after: State,
  id: Str,
  at: Int,
  explanation: Str,
  stamp: Stamp,
) -> Bool {
  (some(old_row), some(new_row)) = (before.repairs.row(id), after.repairs.row(id)) else return false
  reader = private_rows.read_as(old_row.owner)
  (some(was), some(now)) = (old_row.read(reader), new_row.read(reader)) else return false
  new_row.owner == old_row.owner
    and now.owner.id == new_row.owner
    and voids_entry(was, now, at, explanation, stamp)
}
