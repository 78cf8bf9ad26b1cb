// The routes for the money that has changed hands for a repair.
import json { Json }
import server/http { Created, Reply, Request, Response, Staff }
import server/verbs { Verbs }
import ../record/payment { Amount, Kind, Method }
import ../record/repair { Repair }
import ../record/words { Note }
import ./changes { Number, Reason, change_repair }
import ./views

pub fn add_routes(edit router: http.Router<Text>) {
  router.write("POST /repairs/:id/payments", record_payment)
  router.write("POST /repairs/:id/payments/:number/void", void_payment)
}

data NewPayment is Json { kind: Kind, amount_cents: Amount, method: Method, note: Note = "" }

fn record_payment(caller: Staff<Text>, request: Request, id: Str, new: NewPayment) -> Response {
  claim before Repair.record_payment(_, kind, amount_cents, method, note, _) {
    kind == new.kind
      and amount_cents == new.amount_cents
      and method == new.method
      and note == new.note
  }

  change_repair(caller, request, id, (repair, stamp) => {
    repair.record_payment(new.kind, new.amount_cents, new.method, new.note, stamp)
    Created(views.of_payment(repair, repair.payments.size - 1)).respond()
  })
}

fn void_payment(
  caller: Staff<Text>,
  request: Request,
  id: Str,
  number: Number,
  reason: Reason,
) -> Response {
  claim before Repair.void_payment(_, at, explanation, _) {
    at == number - 1 and explanation == reason.explanation
  }

  change_repair(caller, request, id, (repair, stamp) => {
    repair.void_payment(number - 1, reason.explanation, stamp)
    http.json_of(200, views.of_payment(repair, number - 1))
  })
}
