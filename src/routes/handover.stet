// The route that records a watch leaving the shop.
import json { Json }
import server/http { Created, Reply, Request, Response, Staff }
import server/verbs { Verbs }
import ../record/repair { Repair }
import ../record/words { NewExplanation, NewLabel }
import ./changes { change_repair }
import ./views

pub fn add_routes(edit router: http.Router<Text>) {
  router.write("POST /repairs/:id/handover", hand_over)
}

data NewHandover is Json { collected_by: NewLabel, explanation: NewExplanation? }

fn hand_over(caller: Staff<Text>, request: Request, id: Str, new: NewHandover) -> Response {
  claim before Repair.hand_over(_, collected_by, explanation, _, _) {
    collected_by == new.collected_by and explanation == new.explanation
  }

  change_repair(caller, request, id, (repair, signer) => {
    repair.hand_over(new.collected_by, new.explanation, signer.is_manager, signer.stamp)
    Created(views.of_handover(repair.handover else panic("it was just recorded"))).respond()
  })
}
