// Steps for the scripts that fill the built server's memory with Bo's repairs, while the shop
// holds dials that Ann has said it may keep.
import error
import exec
import json { Json }
import web
import ./built_server { sign_in }

data Opened is Json { id: Text }
data Line is Json { item: Text, kind: Text = "task", price_cents: Int = 1 }

// Each `name` has its own data, and starting one again finds what it saved.
pub fn start(name: Setting, memory: Setting) -> exec.Child {
  built_server.start([
    exec.EnvVar { name: "DATA", value: name },
    exec.EnvVar { name: "STET_MEMORY", value: memory },
  ])
}

pub data Shop { meg: web.Client, ann: web.Client, item_bytes: Int }

// Signs everyone up. The shop's estimates each have 100 items of `item_bytes`.
pub fn Shop.new(item_bytes: Int = 200) -> Shop {
  _ = sign_in("/join", "bo")
  Shop { meg: sign_in("/login", "meg"), ann: sign_in("/join", "ann"), item_bytes }
}

// Returns the status, and closes the connection, so that the next request has a new one.
fn status_of(client: web.Client, method: Str, path: Url, body: web.Body) -> Int {
  headers: List<(Str, Str)> = [("connection", "close")]
  :response(reply) = client.send(path, web.Request { method, headers, body }) else panic("no reply")
  reply.status
}

// Returns none if the server has no room for it.
fn Shop.add(self, path: Url, body: json.Whole) -> web.Response? {
  match @meg.send(path, web.Request { method: "POST", body: :json(body) }) {
    :response(reply) if reply.status == 201 => reply
    :response(reply) if reply.status is 503 | 507 => none

    // A change that's stopped for lack of memory as it's being saved gets this.
    :response(reply) if reply.status == 500 and reply.body.contains(`"unsure"`) => none
    :response(reply) => panic("an entry got {reply.status}")
    failure => panic("an entry got no reply: {failure}")
  }
}

fn Shop.open(self, customer: Str) -> Text? {
  body = json.object().put("customer", customer).put("watch", "x".repeat(200)).finish()
  json.decode<Opened>((try @add("/repairs", body)).body).id
}

fn Shop.quote(self, id: Str) -> Bool {
  lines = List.filled_by(100, at => Line { item: "x".repeat(@item_bytes - 3) + at.zero_pad(3) })
  @add("/repairs/{id}/estimates", json.object().put("lines", lines).finish()) is not none
}

// Returns the id of a new repair of Ann's.
pub fn Shop.prepare(self, estimates: Int, dials: Int) -> Text {
  id = @open("ann") else panic("the server is full already")
  for _ in 0..estimates {
    if not @quote(id) { panic("the server is full already") }
  }

  for number in 1..=dials {
    _ = @meg.post("/repairs/{id}/parts", :json(`{"description":"dial"}`))
    if @consent(id, number, true) != 200 { panic("Ann couldn't consent") }
  }

  id
}

// Opens this many repairs with an estimate each, and returns false as soon as one is refused.
pub fn Shop.add_large_repairs(self, count: Int) -> Bool {
  for _ in 0..count {
    if not (@open("bo") is some(id) and @quote(id)) { return false }
  }

  true
}

pub fn Shop.fill(self) {
  if @add_large_repairs(20_000) { panic("the server never filled up") }
}

pub fn Shop.try_small_repairs(self, count: Int) {
  for _ in 0..count { _ = @open("bo") }
}

pub fn Shop.consent(self, id: Str, number: Int, may_keep: Bool) -> Int {
  body = json.object().put("shop_may_keep", may_keep).finish()
  status_of(@ann, "PUT", "/repairs/{id}/parts/{number}/consent", :json(body))
}

pub fn Shop.keep(self, id: Str, number: Int) -> Int {
  status_of(@meg, "POST", "/repairs/{id}/parts/{number}/keep", :empty)
}

pub fn Shop.held_dials(self, id: Str) -> Int {
  var held = 0
  record = @meg.get("/repairs/{id}").json()
  for part in record.at("parts").items() {
    if part.at("status").text() == "held" { held += 1 }
  }

  held
}

// Returns the status of Ann's login, and logs her out again if she got in.
pub fn try_logging_in() -> Int {
  ann = sign_in("/login", "ann") catch error.Error(e) { return e.code.to_int() else fail e }
  _ = ann.post("/logout", :empty)
  200
}

// Fills the server by `step` large repairs for each of the first `dials` dials. Each time, Ann
// tries to log in and to withdraw her consent, which she then gives again, and the shop tries to
// keep the dial. Returns how many it kept.
pub fn Shop.keep_while_filling(self, id: Str, dials: Int, step: Int) -> Int {
  var kept = 0
  for number in 1..=dials {
    (login, withdrawal) = (try_logging_in(), @consent(id, number, false))
    _ = @consent(id, number, true)
    keep = @keep(id, number)
    if (login, withdrawal) != (200, 200) and keep != 507 {
      panic("a login got {login} and a withdrawal {withdrawal}, but a keep got {keep}")
    }

    if keep == 200 { kept += 1 }
    if not @add_large_repairs(step) { return kept }
  }

  panic("the server never filled up")
}
