// A manager says which members are watchmakers, and may dismiss or demote any earlier manager.
import error
import json { Json }
import server/http { Request, Response, Staff }
import server/members
import server/verbs { Verbs }
import ../access
import ../roles
import ../state { database }

pub fn add_routes(edit router: http.Router<Text>) {
  router.read("GET /watchmakers", list)
  router.write("PUT /watchmakers/:name", appoint)
  router.write("DELETE /watchmakers/:name", dismiss)
}

data Watchmaker is Json { name: Text, role: Int }
data StaffList is Json { watchmakers: List<Watchmaker> }

fn list(caller: Staff<Text>, request: Request) -> StaffList {
  claim if succeeds { caller.role >= roles.manager }

  access.check_manager(caller)
  everyone = database.members()
  staff = request.compute(() => roles.staff_among(everyone))
  StaffList {
    watchmakers: staff.map(member => Watchmaker { name: member.name, role: member.role }),
  }
}

fn appoint(caller: Staff<Text>, request: Request, name: Str) -> Response {
  set_role(caller, request, name, roles.watchmaker)
}

// They keep their account, and with it any repairs of their own watches.
fn dismiss(caller: Staff<Text>, request: Request, name: Str) -> Response {
  set_role(caller, request, name, roles.customer)
}

type GivenRole = Int where roles.customer <= it <= roles.watchmaker

fn set_role(caller: Staff<Text>, request: Request, name: Str, role: GivenRole) -> Response {
  permission = access.as_manager(caller)
  database.write(request, caller, (_, tx) => {
    member = error.found(tx.members.by_name(name))
    members.set_role(edit tx, member.id, role, permission, database)
    http.empty(204)
  })
}
