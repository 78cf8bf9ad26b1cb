// The routes for writing estimates.
import json { Json }
import server/http { Created, Reply, Request, Response, Staff }
import server/verbs { Verbs }
import ../record/estimate { Lines }
import ../record/words { Note }
import ./changes { change_repair }
import ./views

pub fn add_routes(edit router: http.Router<Text>) {
  // This has room for the longest estimate, even if every character is escaped.
  router.with(http.Options { max_body: 256 << 10 }, group => {
    group.write("POST /repairs/:id/estimates", write)
  })
}

data NewEstimate is Json { lines: Lines, note: Note = "" }

fn write(caller: Staff<Text>, request: Request, id: Str, new: NewEstimate) -> Response {
  change_repair(caller, request, id, (repair, stamp) => {
    repair.write_estimate(new.lines, new.note, stamp)
    Created(views.of_estimate(repair, repair.estimates.size - 1)).respond()
  })
}
