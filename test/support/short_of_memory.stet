// Steps for the scripts that fill the built server's memory with Bo's repairs, while the shop
// holds Ann's dials. A scene has no memory limit to reach.
import error
import exec
import json
import web
import ./bodies { Line, Opened }
import ./built_server { sign_in }

// Each `name` has its own data, and starting one again finds what it saved.
pub fn start(name: Setting, memory: Setting) -> exec.Child {
  built_server.start([
    exec.EnvVar { name: "DATA", value: name },
    exec.EnvVar { name: "STET_MEMORY", value: memory },
  ])
}

pub data Shop { meg: web.Client, ann: web.Client, item_bytes: Int }

// Signs everyone up. The shop's estimates each have 100 items of `item_bytes`.
pub fn Shop.new(item_bytes: Int = 200) -> Shop {
  _ = sign_in("/join", "bo")
  Shop { meg: sign_in("/login", "meg"), ann: sign_in("/join", "ann"), item_bytes }
}

// Returns the status, and closes the connection, so that the next request has a new one.
fn status_of(client: web.Client, method: Str, path: Url, body: web.Body) -> Int {
  headers: List<(Str, Str)> = [("connection", "close")]
  :response(reply) = client.send(path, web.Request { method, headers, body }) else panic("no reply")
  reply.status
}

pub type Entry = repair | estimate

// The server had no room for this entry, and said so with this status.
pub data NoRoom { entry: Entry, status: Int }

// The usual refusal is 507. Near its limit, the server library may also send 503, or 500 `unsure`
// if it stops a change as it's being saved.
fn means_no_room(reply: web.Response) -> Bool {
  reply.status is 503 | 507 or (reply.status == 500 and reply.body.contains(`"unsure"`))
}

fn Shop.add(self, entry: Entry, path: Url, body: json.Whole) -> web.Response {
  match @meg.send(path, web.Request { method: "POST", body: :json(body) }) {
    :response(reply) if reply.status == 201 => reply
    :response(reply) if means_no_room(reply) => fail NoRoom { entry, status: reply.status }
    :response(reply) => panic("an entry got {reply.status}")
    failure => panic("an entry got no reply: {failure}")
  }
}

// Returns the new repair's id.
pub fn Shop.open(self, customer: Str) -> Text {
  opened = @add(:repair, "/repairs", bodies.new_repair(customer, watch: "x".repeat(200)))
  json.decode<Opened>(opened.body).id
}

pub fn Shop.quote(self, id: Str) {
  lines = List.filled_by(100, at => {
    Line { item: "x".repeat(@item_bytes - 3) + at.zero_pad(3), kind: "task", price_cents: 1 }
  })

  _ = @add(:estimate, "/repairs/{id}/estimates", json.object().put("lines", lines).finish())
}

pub fn Shop.remove_dial(self, id: Str) {
  _ = @meg.post("/repairs/{id}/parts", :json(`{"description":"dial"}`))
}

// Returns the id of a new repair of Ann's, whose dials she has said that the shop may keep.
pub fn Shop.prepare(self, estimates: Int, dials: Int) -> Text {
  id = @open("ann")
  for _ in 0..estimates { @quote(id) }
  for number in 1..=dials {
    @remove_dial(id)
    if @consent(id, number, true) != 200 { panic("Ann couldn't consent") }
  }

  id
}

// Opens this many repairs with an estimate each, or stops at the first refusal and returns it.
fn Shop.try_large_repairs(self, count: Int) -> NoRoom? {
  for _ in 0..count {
    @quote(@open("bo")) catch NoRoom(refusal) { return refusal }
  }

  none
}

// Returns the refusal that ended it.
pub fn Shop.fill(self) -> NoRoom {
  @try_large_repairs(20_000) else panic("the server never filled up")
}

// This goes on after a refusal.
pub fn Shop.try_small_repairs(self, count: Int) {
  for _ in 0..count {
    _ = @open("bo") catch NoRoom(_) { continue }
  }
}

pub fn Shop.consent(self, id: Str, number: Int, may_keep: Bool) -> Int {
  status_of(@ann, "PUT", "/repairs/{id}/parts/{number}/consent", :json(bodies.consent(may_keep)))
}

pub fn Shop.keep(self, id: Str, number: Int) -> Int {
  status_of(@meg, "POST", "/repairs/{id}/parts/{number}/keep", :empty)
}

pub fn Shop.held_dials(self, id: Str) -> Int {
  var held = 0
  record = @meg.get("/repairs/{id}").json()
  for part in record.at("parts").items() {
    if part.at("status").text() == "held" { held += 1 }
  }

  held
}

// Returns the status of Ann's login, and logs her out again if she got in.
pub fn try_logging_in() -> Int {
  ann = sign_in("/login", "ann") catch error.Error(e) { return e.code.to_int() else fail e }
  _ = ann.post("/logout", :empty)
  200
}

// Fills the server by `step` large repairs for each of the first `dials` dials. Each time, Ann
// tries to log in and to withdraw her consent, which she then gives again, and the shop tries to
// keep the dial. Returns how many it kept.
pub fn Shop.keep_while_filling(self, id: Str, dials: Int, step: Int) -> Int {
  var kept = 0
  for number in 1..=dials {
    (login, withdrawal) = (try_logging_in(), @consent(id, number, false))
    _ = @consent(id, number, true)
    keep = @keep(id, number)
    if (login, withdrawal) != (200, 200) and keep != 507 {
      panic("a login got {login} and a withdrawal {withdrawal}, but a keep got {keep}")
    }

    if keep == 200 { kept += 1 }
    if @try_large_repairs(step) is not none { return kept }
  }

  panic("the server never filled up")
}
