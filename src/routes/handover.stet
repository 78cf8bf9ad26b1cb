// The route that records a watch leaving the shop.
import json { Json }
import server/http { Created, Reply, Request, Response, Staff }
import server/verbs { Verbs }
import ../record/repair { Repair }
import ../record/words { NewExplanation, NewLabel }
import ../roles
import ../state { database }
import ./changes
import ./views

pub fn add_routes(edit router: http.Router<Text>) {
  router.write("POST /repairs/:id/handover", hand_over)
}

data NewHandover is Json { collected_by: NewLabel, explanation: NewExplanation? }

fn hand_over(caller: Staff<Text>, request: Request, id: Str, new: NewHandover) -> Response {
  claim before Repair.hand_over(_, collected_by, explanation, _, _) {
    collected_by == new.collected_by and explanation == new.explanation
  }

  // This is `change_repair` for staff, written out since it needs the role that the change has.
  database.write(request, caller, (state, tx) => {
    is_by_manager = tx.role >= roles.manager
    changes.apply(edit state, tx, id, (repair, stamp) => {
      repair.hand_over(new.collected_by, new.explanation, is_by_manager, stamp)
      Created(views.of_handover(repair.handover else panic("it was just recorded"))).respond()
    })
  })
}
