// A watch repair shop's record of what each customer agreed to.
// - record/ has a repair and its entries, and record/repair/ has the methods that change one.
// - state.stet stores repairs, and has the rules that every change has to pass.
// - access.stet says who may reach a repair, and roles.stet ranks the staff.
// - routes/ has the API, which changes a repair only through routes/changes.stet.
// - headroom.stet says when memory is too short for the shop to keep a part.
// - privacy.stet proves that the API keeps customers apart.
//
// NOTES.md lists what must always hold, and README.md says what makes sure of it.

import cores
import settings
import system
import server/auth
import server/config
import server/http
import server/members
import server/private_rows
import server/saved_state
import ./access
import ./privacy
import ./record/repair { Repair }
import ./roles
import ./routes/accounts
import ./routes/bill
import ./routes/credit
import ./routes/estimates
import ./routes/handover
import ./routes/parts
import ./routes/payments
import ./routes/repairs
import ./routes/staff
import ./state { database }

// A stored repair can only be read by its owner, a watchmaker or the store's rules. That takes this
// claim and those in access.stet.
claim never uses private_rows.read_as except [access.read_repair, state.State.rules]

// An owner decides only by asking to, and never as a side effect of another request of theirs.
claim never uses Repair.answer except [estimates.accept_estimate, estimates.decline_estimate]
claim never uses Repair.set_consent except [parts.set_consent]

// That function voids both entries of a move.
claim never uses Repair.void_payment except [payments.void_entry]

// Of these, only `keep_part` keeps one, and it claims to leave the owner room to withdraw.
claim never uses Repair.settle_part except [
  parts.return_part,
  parts.write_off_part,
  parts.keep_part,
]

// Only the settings at a start make anyone a manager.
claim before members.set_role(_, _, role, _, _) { role < roles.manager }

fn add_routes(edit router: http.Router<Text>) {
  accounts.add_routes(edit router)
  staff.add_routes(edit router)
  repairs.add_routes(edit router)
  estimates.add_routes(edit router)
  bill.add_routes(edit router)
  parts.add_routes(edit router)
  payments.add_routes(edit router)
  credit.add_routes(edit router)
  handover.add_routes(edit router)
  router.health("/healthz", () => true)
}

fn sign_in(request: http.SignInRequest) -> auth.SignIn<Text> {
  members.identify_caller(request, database.members())
}

// Adds the manager whom the settings name. If an account has that name, the library adds nobody,
// and only warns if that account is below `role`.
fn add_manager() {
  everyone = database.members()
  is_taken = settings.text("MANAGER_NAME") is some(name) and everyone.by_name(name) is not none
  role = if is_taken { roles.manager } else { roles.for_new_manager(everyone) }
  members.add_admin_from_env("MANAGER_NAME", "MANAGER_PASSWORD", database, role)
}

pub fn main() {
  system.private_file_modes()  // so that this machine's other users can't read what it saves
  host = settings.host("HOST") else "127.0.0.1"
  port = settings.port("PORT") else 8080
  http_config = http.Config {
    max_body: 65_536,
    staff_role: roles.watchmaker,
    logged_params: ["id"],
  }

  // Check the settings first, since opening the data may upgrade it, and that can't be undone.
  http_config.validate(host)
  with saved_state.Store = database.open() {
    add_manager()
    cores.each(config.core_count(port), _ => {
      http.serve(
        host,
        port,
        http_config,
        sign_in,
        http.coded_errors,
        add_routes,
        store: database.upkeep(),
      )
    })
  }
}
