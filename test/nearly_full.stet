// Fills the built server's memory until it refuses an estimate. It still takes the shop's small
// entries then, so it has to take the owner's decisions too, and a withdrawal of consent for as
// long as the shop could keep the part. A scene has no memory limit to reach.
import exec
import json { Json }
import web
import ./support/built_server

data Opened is Json { id: Text }
data Line is Json { item: Text, kind: Text = "task", price_cents: Int = 1 }

fn open_repair(meg: web.Client) -> Text {
  meg.post_json<Opened>("/repairs", `{"customer":"ann","watch":"Omega"}`).id
}

// Returns false if the server has no room for it.
fn add(meg: web.Client, path: Url, body: json.Whole) -> Bool {
  match meg.send(path, web.Request { method: "POST", body: :json(body) }) {
    :response(reply) if reply.status is 201 | 507 => reply.status == 201
    else => panic("an entry was neither saved nor refused for lack of room")
  }
}

fn quote(meg: web.Client, id: Str) -> Bool {
  lines = List.filled_by(100, at => Line { item: "x".repeat(190) + at.zero_pad(3) })
  add(meg, "/repairs/{id}/estimates", json.object().put("lines", lines).finish())
}

fn fill_memory(meg: web.Client) {
  for _ in 0..20_000 {
    if not quote(meg, open_repair(meg)) { return }
  }

  panic("the server never filled up")
}

fn remove_part(meg: web.Client, id: Str) {
  _ = meg.post("/repairs/{id}/parts", :json(`{"description":"crown"}`))
}

// All that an owner can send about a repair.
table Decision | method: Str | entries: Str | action: Str | body: Str {
  accept       | "POST"      | "estimates"  | "accept"    | `{}`
  decline      | "POST"      | "estimates"  | "decline"   | `{}`
  consent      | "PUT"       | "parts"      | "consent"   | `{"shop_may_keep":true}`
  withdraw     | "PUT"       | "parts"      | "consent"   | `{"shop_may_keep":false}`
}

fn decide(ann: web.Client, id: Str, decision: Decision, has_key: Bool) -> Bool {
  key = "{Random.below(1 << 60)}"
  keyed: List<(Str, Str)> = [("idempotency-key", key)]
  request = web.Request {
    method: decision.method,
    headers: if has_key { keyed } else { [] },
    body: :json(decision.body),
  }

  sent = ann.send("/repairs/{id}/{decision.entries}/1/{decision.action}", request)
  sent is :response(reply) and reply.status == 200
}

data Case { id: Text, decision: Decision, has_key: Bool }

// Opens a repair that's ready for this decision.
fn prepare(ann: web.Client, meg: web.Client, decision: Decision, has_key: Bool) -> Case {
  id = open_repair(meg)
  remove_part(meg, id)
  is_ready = quote(meg, id) and (decision is not :withdraw or decide(ann, id, :consent, false))
  if not is_ready { panic("the server is full already") }
  Case { id, decision, has_key }
}

// The shop's small entries use up the reserve, while Ann keeps giving and withdrawing her consent.
fn use_up_reserve(ann: web.Client, meg: web.Client, id: Str) {
  opening = json.object().put("customer", "ann").put("watch", "x".repeat(200)).finish()
  for _ in 0..1_000 {
    has_room = every _ in 0..200 { add(meg, "/repairs", opening) }
    if not (decide(ann, id, :consent, false) and decide(ann, id, :withdraw, true)) {
      panic("Ann couldn't change her mind")
    }

    if not has_room { return }
  }

  panic("the reserve never ran out")
}

fn main() {
  var server = built_server.start([exec.EnvVar { name: "STET_MEMORY", value: "128M" }])
  (ann, meg) = (built_server.sign_in("/join", "ann"), built_server.sign_in("/login", "meg"))
  var cases = List<Case>()
  for decision in Decision.all {
    for has_key in [false, true] { cases.push(prepare(ann, meg, decision, has_key)) }
  }

  wavering = prepare(ann, meg, :withdraw, true)
  fill_memory(meg)
  var refused = List<Case>()
  for case in cases {
    if not decide(ann, case.id, case.decision, case.has_key) { refused.push(case) }
    remove_part(meg, case.id)
  }

  if not refused.is_empty() {
    panic("the shop's entries were taken, but not these: {refused}")
  }

  use_up_reserve(ann, meg, wavering.id)
  _ = exec.stop(server, :kill, 0s)
}
