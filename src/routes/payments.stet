// The routes for the money that has changed hands for a repair.
import json { Json }
import server/http { Created, Reply, Request, Response, Staff }
import server/private_rows { Private }
import server/saved_state { Tx }
import server/verbs { Verbs }
import ../access
import ../record/payment { Amount, Kind, Link, Method, Payment }
import ../record/repair { Repair }
import ../record/words { Explanation, Note }
import ../record/work { Voiding }
import ../state { State, database }
import ./changes { Number, Reason, change_repair }
import ./views

pub fn add_routes(edit router: http.Router<Text>) {
  router.write("POST /repairs/:id/payments", record_payment)
  router.write("POST /repairs/:id/payments/:number/void", void_payment)
}

data NewPayment is Json { kind: Kind, amount_cents: Amount, method: Method, note: Note = "" }

fn record_payment(caller: Staff<Text>, request: Request, id: Str, new: NewPayment) -> Response {
  claim before Repair.record_payment(_, kind, amount_cents, method, note, _) {
    kind == new.kind
      and amount_cents == new.amount_cents
      and method == new.method
      and note == new.note
  }

  change_repair(caller, request, id, (repair, stamp) => {
    repair.record_payment(new.kind, new.amount_cents, new.method, new.note, stamp)
    Created(views.of_payment(repair, repair.payments.size - 1)).respond()
  })
}

fn void_payment(
  caller: Staff<Text>,
  request: Request,
  id: Str,
  number: Number,
  reason: Reason,
) -> Response {
  claim before void_entry(_, _, repair_id, at, explanation) {
    repair_id == id and at == number - 1 and explanation == reason.explanation
  }

  database.write(request, caller, (state, tx) => {
    http.json_of(200, void_entry(edit state, tx, id, number - 1, reason.explanation))
  })
}

// Voids a payment or a refund, along with its other half if it's one of a move's.
fn void_entry(
  edit state: State,
  tx: Tx,
  id: Str,
  at: Int,
  explanation: Explanation,
) -> views.PaymentView {
  // The entry that was named is voided as it was sent.
  claim if succeeds {
    stored_entry(state, id, at)?.voided == Voiding { explanation, recorded: access.stamp_of(tx) }
  }

  // No entry changes but that one and its other half.
  claim every any_id: Text {
    every any_at: Int {
      (any_id == id and any_at == at)
        or (stored_entry(old state, id, at)?.other_half is some(link)
          and link.repair_id == any_id
          and link.at == any_at)
        or stored_entry(state, any_id, any_at) == stored_entry(old state, any_id, any_at)
    }
  }

  (viewer, stamp) = (access.writer_for(tx), access.stamp_of(tx))
  var repair = access.find_repair(state, viewer, id)
  repair.void_payment(at, explanation, stamp) catch refusal { fail changes.error_for(refusal) }
  if repair.payments[at].other_half is some(link) {
    var other = access.find_repair(state, viewer, link.repair_id)
    way_back = other.payments.get(link.at)?.other_half
    if link.repair_id == id or way_back != (Link { repair_id: id, at }) {
      panic("a move's entries are on two repairs, and name each other")
    }

    other.void_payment(link.at, explanation, stamp) catch refusal {
      fail changes.error_for(refusal)
    }

    state.repairs.put(link.repair_id, Private(other.owner.id, other))
  }

  view = views.of_payment(repair, at)
  state.repairs.put(id, Private(repair.owner.id, repair))
  view
}

spec fn stored_entry(state: State, id: Str, at: Int) -> Payment? {
  row = try state.repairs.row(id)
  repair = try row.read(private_rows.read_as(row.owner))
  repair.payments.get(at)
}
