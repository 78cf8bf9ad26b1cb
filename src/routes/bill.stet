// The routes for the work on a repair's bill.
import json { Json }
import server/http { Created, Reply, Request, Response, Staff }
import server/verbs { Verbs }
import ../record/estimate { Cents }
import ../record/repair { Repair }
import ../record/words { Label, Note }
import ./changes { Number, Reason, change_repair }
import ./views

pub fn add_routes(edit router: http.Router<Text>) {
  router.write("POST /repairs/:id/work", record_work)
  router.write("POST /repairs/:id/work/:number/void", void_work)
}

// The item isn't a `NewLabel`, since it only names a line of the accepted estimate. An old estimate
// may have an item that no request could give today, and that still has to be chargeable.
data NewWork is Json { item: Label, charge_cents: Cents, note: Note = "" }

fn record_work(caller: Staff<Text>, request: Request, id: Str, new: NewWork) -> Response {
  claim before Repair.record_work(_, item, charge_cents, note, _) {
    item == new.item and charge_cents == new.charge_cents and note == new.note
  }

  change_repair(caller, request, id, (repair, signer) => {
    repair.record_work(new.item, new.charge_cents, new.note, signer.stamp)
    Created(views.of_work(repair, repair.work.size - 1)).respond()
  })
}

fn void_work(
  caller: Staff<Text>,
  request: Request,
  id: Str,
  number: Number,
  reason: Reason,
) -> Response {
  claim before Repair.void_work(_, at, explanation, _, _) {
    at == number - 1 and explanation == reason.explanation
  }

  change_repair(caller, request, id, (repair, signer) => {
    repair.void_work(number - 1, reason.explanation, signer.is_manager, signer.stamp)
    http.json_of(200, views.of_work(repair, number - 1))
  })
}
