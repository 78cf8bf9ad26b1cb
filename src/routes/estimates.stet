// The routes for writing and answering estimates.
import json { Json }
import server/http { Created, Reply, Request, Response, SignedIn, Staff }
import server/verbs { Verbs }
import ../record/estimate { Decision, Lines }
import ../record/repair { Repair }
import ../record/words { Note, is_fit_for_request }
import ./changes { NoFields, Number, change_repair, check_no_fields }
import ./views

pub fn add_routes(edit router: http.Router<Text>) {
  // This has room for the longest estimate, even if every character is escaped.
  router.with(http.Options { max_body: 256 << 10 }, group => {
    group.write("POST /repairs/:id/estimates", write)
  })

  router.write("POST /repairs/:id/estimates/:number/accept", accept_estimate)
  router.write("POST /repairs/:id/estimates/:number/decline", decline_estimate)
}

type NewLines = Lines
  where it.all(line => is_fit_for_request(line.item)), "must have a letter or a digit in each item"

data NewEstimate is Json { lines: NewLines, note: Note = "" }

fn write(caller: Staff<Text>, request: Request, id: Str, new: NewEstimate) -> Response {
  claim before Repair.write_estimate(_, lines, note, _) { lines == new.lines and note == new.note }

  change_repair(caller, request, id, (repair, signer) => {
    repair.write_estimate(new.lines, new.note, signer.stamp)
    Created(views.of_estimate(repair, repair.estimates.size - 1)).respond()
  })
}

fn accept_estimate(
  caller: SignedIn<Text>,
  request: Request,
  id: Str,
  number: Number,
  body: http.Body,
  fields: http.Later<NoFields>,
) -> Response {
  claim before Repair.answer(_, at, decision, _) { at == number - 1 and decision is :accepted }

  check_no_fields(body, fields)
  answer(caller, request, id, number - 1, :accepted)
}

fn decline_estimate(
  caller: SignedIn<Text>,
  request: Request,
  id: Str,
  number: Number,
  body: http.Body,
  fields: http.Later<NoFields>,
) -> Response {
  claim before Repair.answer(_, at, decision, _) { at == number - 1 and decision is :declined }

  check_no_fields(body, fields)
  answer(caller, request, id, number - 1, :declined)
}

fn answer(
  caller: SignedIn<Text>,
  request: Request,
  id: Str,
  at: Int,
  decision: Decision,
) -> Response {
  change_repair(caller, request, id, (repair, signer) => {
    repair.answer(at, decision, signer.stamp)
    http.json_of(200, views.of_estimate(repair, at))
  })
}
