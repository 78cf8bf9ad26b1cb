// A server of 32M never has room to keep a part. That refusal comes after those for the caller and
// the body, and before any about the repair.
import exec
import web
import ./support/built_server { sign_in }
import ./support/short_of_memory { Shop, start }

// `expected` is the status and the error's code, as in "507 memory".
fn check_refusal(client: web.Client, path: Url, body: web.Body, expected: Str) {
  :response(reply) = client.send(path, web.Request { method: "POST", body }) else panic("no reply")
  outcome = "{reply.status} {reply.json().at("error").text()}"
  if outcome != expected { panic("a keep got {outcome}, and not {expected}") }
}

fn main() {
  var server = start("data", "32M")
  shop = Shop()
  walt = sign_in("/join", "walt")
  _ = shop.meg.request("/watchmakers/walt", web.Request { method: "PUT" })
  id = shop.open("ann")
  shop.remove_dial(id)

  keep_dial: Url = "/repairs/{id}/parts/1/keep"
  check_refusal(walt, keep_dial, :empty, "507 memory")
  check_refusal(walt, "/repairs/{id}/parts/2/keep", :empty, "507 memory")
  check_refusal(walt, "/repairs/nope/parts/1/keep", :empty, "507 memory")
  check_refusal(walt, keep_dial, :json(`{"note":"x"}`), "400 unknown_name")
  check_refusal(shop.ann, keep_dial, :empty, "403 forbidden")

  returned = walt.post("/repairs/{id}/parts/1/return", :empty)
  if returned.status != 200 { panic("returning the dial got {returned.status}") }
  _ = exec.stop(server, :kill, 0s)
}
