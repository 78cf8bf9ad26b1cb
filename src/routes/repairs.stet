// The routes for a repair as a whole.
import error
import json { Json }
import server/http { Created, Reply, Request, Response, SignedIn, Staff }
import server/private_rows { Private }
import server/store
import server/verbs { Verbs }
import ../access
import ../record/closing { Closing, Outcome }
import ../record/repair { Repair, Status, Waiting }
import ../record/stamp { Person }
import ../record/words { NewLabel, Note }
import ../state { State, database }
import ./changes { change_repair }
import ./views

pub fn add_routes(edit router: http.Router<Text>) {
  router.write("POST /repairs", open)
  router.read("GET /repairs", list)
  router.read("GET /repairs/:id", show)
  router.write("POST /repairs/:id/close", close)
}

data NewRepair is Json { customer: Text, watch: NewLabel }

fn open(caller: Staff<Text>, request: Request, new: NewRepair) -> Response {
  claim before Repair.new(_, watch, _) { watch == new.watch }

  database.write(request, caller, (state, tx) => {
    member = error.check_field("customer", tx.members.by_name(new.customer), "has no account")
    repair = Repair(Person { id: member.id, name: member.name }, new.watch, access.stamp_of(tx))
    id = tx.new_id()
    state.repairs.insert(id, Private(member.id, repair))
    Created(views.summary(id, repair)).respond()
  })
}

type PageSize = Int where 1 <= it <= 200

data Wanted is http.Query {
  status: Status?,
  waiting: Waiting?,
  customer: Text?,
  from: Text = "",
  limit: PageSize = 50,
}

data RepairList { repairs: List<views.Summary>, next: Text? }
RepairList is Json { writes_null = true }

// The newest come first.
fn list(caller: SignedIn<Text>, request: Request, wanted: Wanted) -> RepairList {
  viewer = access.viewer_for(caller)
  no_repairs = RepairList { repairs: [], next: none }
  var only_owner: Text? = viewer.only_customer()
  if wanted.customer is some(name) {
    // To a customer, anyone else's name is unknown, so no walk touches that person's repairs.
    named = database.members().by_name(name) else return no_repairs
    if only_owner is some(own_id) and own_id != named.id { return no_repairs }
    only_owner = named.id
  }

  // Only closed repairs wait, so this spares a walk through all of them.
  if wanted.status == :open and wanted.waiting is not none { return no_repairs }

  database.read(request, state => {
    page = if only_owner is some(owner) {
      page_of(state.repairs.all_with_key(it => it.owner, owner), viewer, wanted)
    } else if wanted.waiting is some(waiting) {
      page_of(state.repairs.all_with_key(it => it.waiting, waiting.name), viewer, wanted)
    } else if wanted.status is some(status) {
      page_of(state.repairs.all_with_key(it => it.status, status.name), viewer, wanted)
    } else {
      page_of(state.repairs.all(), viewer, wanted)
    }

    RepairList { repairs: page.items, next: page.next }
  })
}

fn page_of<O: store.Order<Text, Private<Repair>, store.InMemory>>(
  take rows: store.Iter<Text, Private<Repair>, store.InMemory, O>,
  viewer: access.Viewer,
  wanted: Wanted,
) -> store.Page<views.Summary> {
  rows.reversed().page(wanted.from, wanted.limit, (id, stored) => {
    repair = try access.read_repair(viewer, stored)
    if wanted.status is some(status) and status != repair.status() { return none }
    if wanted.waiting is some(waiting) and not repair.is_waiting_for(waiting) { return none }
    views.summary(id, repair)
  })
}

fn show(caller: SignedIn<Text>, request: Request, id: Str) -> views.RepairView {
  database.read(request, state => record_for(state, caller, id))
}

// privacy.stet's proof covers this and not `show`, so put any new logic here.
pub fn record_for(state: State, caller: SignedIn<Text>, id: Str) -> views.RepairView {
  views.of_repair(id, access.find_repair(state, access.viewer_for(caller), id))
}

data NewClosing is Json { outcome: Outcome, note: Note = "" }

fn close(caller: Staff<Text>, request: Request, id: Str, new: NewClosing) -> Response {
  claim before Repair.close(_, closing) {
    closing.outcome == new.outcome and closing.note == new.note
  }

  change_repair(caller, request, id, (repair, signer) => {
    repair.close(Closing { outcome: new.outcome, note: new.note, recorded: signer.stamp })
    http.json_of(200, views.summary(id, repair))
  })
}
