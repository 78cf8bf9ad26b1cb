// The routes for a repair as a whole.
import error
import json { Json }
import server/http { Created, Reply, Request, Response, Staff }
import server/private_rows { Private }
import server/verbs { Verbs }
import ../access
import ../record/repair { Repair }
import ../record/stamp { Person }
import ../record/words { Label }
import ../state { database }
import ./views

pub fn add_routes(edit router: http.Router<Text>) { router.write("POST /repairs", open) }

data NewRepair is Json { customer: Text, watch: Label }

fn open(caller: Staff<Text>, request: Request, new: NewRepair) -> Response {
  database.write(request, caller, (state, tx) => {
    member = error.check_field("customer", tx.members.by_name(new.customer), "has no account")
    repair = Repair(Person { id: member.id, name: member.name }, new.watch, access.stamp_of(tx))
    id = tx.new_id()
    state.repairs.insert(id, Private(member.id, repair))
    Created(views.summary(id, repair)).respond()
  })
}
