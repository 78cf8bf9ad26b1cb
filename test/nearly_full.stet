// Fills the built server's memory until it refuses an estimate. It still takes the shop's small
// entries then, so it has to take the owner's decisions too. A scene has no memory limit to reach.
import exec
import json { Json }
import web
import ./support/built_server

data Opened is Json { id: Text }
data Line is Json { item: Text, kind: Text = "task", price_cents: Int = 1 }

fn open_repair(meg: web.Client) -> Text {
  meg.post_json<Opened>("/repairs", `{"customer":"ann","watch":"Omega"}`).id
}

// Sends a long estimate. Returns false if the server has no room for it.
fn quote(meg: web.Client, id: Str) -> Bool {
  lines = List.filled_by(100, at => Line { item: "x".repeat(190) + at.zero_pad(3) })
  body = json.object().put("lines", lines).finish()
  match meg.send("/repairs/{id}/estimates", web.Request { method: "POST", body: :json(body) }) {
    :response(reply) if reply.status is 201 | 507 => reply.status == 201
    else => panic("an estimate was neither saved nor refused for lack of room")
  }
}

fn fill_memory(meg: web.Client) {
  for _ in 0..20_000 {
    if not quote(meg, open_repair(meg)) { return }
  }

  panic("the server never filled up")
}

fn remove_part(meg: web.Client, id: Str) {
  _ = meg.post("/repairs/{id}/parts", :json(`{"description":"crown"}`))
}

fn consent(ann: web.Client, id: Str, may_keep: Bool, key: Str) {
  body = json.object().put("shop_may_keep", may_keep).finish()
  request = web.Request { method: "PUT", headers: [("idempotency-key", key)], body: :json(body) }
  _ = ann.request("/repairs/{id}/parts/1/consent", request)
}

fn main() {
  var server = built_server.start([exec.EnvVar { name: "STET_MEMORY", value: "128M" }])
  (ann, meg) = (built_server.sign_in("/join", "ann"), built_server.sign_in("/login", "meg"))
  id = open_repair(meg)
  remove_part(meg, id)
  consent(ann, id, true, "yes")

  fill_memory(meg)
  remove_part(meg, id)
  consent(ann, id, false, "no")
  _ = exec.stop(server, :kill, 0s)
}
