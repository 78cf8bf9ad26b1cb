// Fills the built server's memory until it refuses an estimate. It still takes the shop's small
// entries then, so it has to take the owner's decisions too, and a withdrawal of consent for as
// long as the shop could keep the part.
import exec
import web
import ./support/short_of_memory { NoRoom, Shop, start }

// These repairs are small and the server isn't, so nothing but a plain 507 will do.
fn check_refusal(refusal: NoRoom, entry: short_of_memory.Entry) {
  if refusal != (NoRoom { entry, status: 507 }) { panic("the server filled up with {refusal}") }
}

// All that an owner can send about a repair.
table Decision | method: Str | entries: Str | action: Str | body: Str {
  accept       | "POST"      | "estimates"  | "accept"    | `{}`
  decline      | "POST"      | "estimates"  | "decline"   | `{}`
  consent      | "PUT"       | "parts"      | "consent"   | `{"shop_may_keep":true}`
  withdraw     | "PUT"       | "parts"      | "consent"   | `{"shop_may_keep":false}`
}

fn decide(ann: web.Client, id: Str, decision: Decision, has_key: Bool) -> Bool {
  key = "{Random.below(1 << 60)}"
  keyed: List<(Str, Str)> = [("idempotency-key", key)]
  request = web.Request {
    method: decision.method,
    headers: if has_key { keyed } else { [] },
    body: :json(decision.body),
  }

  sent = ann.send("/repairs/{id}/{decision.entries}/1/{decision.action}", request)
  sent is :response(reply) and reply.status == 200
}

data Case { id: Text, decision: Decision, has_key: Bool }

// Opens a repair that's ready for this decision.
fn prepare(shop: Shop, decision: Decision, has_key: Bool) -> Case {
  id = shop.open("ann")
  shop.remove_dial(id)
  shop.quote(id)
  if decision is :withdraw and not decide(shop.ann, id, :consent, false) {
    panic("Ann couldn't consent")
  }

  Case { id, decision, has_key }
}

// Opens 200 repairs with no estimate, and returns false as soon as one is refused.
fn open_small_repairs(shop: Shop) -> Bool {
  for _ in 0..200 {
    _ = shop.open("ann") catch NoRoom(refusal) {
      check_refusal(refusal, :repair)
      return false
    }
  }

  true
}

// The shop's small entries use up the reserve, while Ann keeps giving and withdrawing her consent.
fn use_up_reserve(shop: Shop, id: Str) {
  for _ in 0..1_000 {
    has_room = open_small_repairs(shop)
    if not (decide(shop.ann, id, :consent, false) and decide(shop.ann, id, :withdraw, true)) {
      panic("Ann couldn't change her mind")
    }

    if not has_room { return }
  }

  panic("the reserve never ran out")
}

fn main() {
  var server = start("data", "128M")
  shop = Shop(item_bytes: 193)
  var cases = List<Case>()
  for decision in Decision.all {
    for has_key in [false, true] { cases.push(prepare(shop, decision, has_key)) }
  }

  wavering = prepare(shop, :withdraw, true)
  check_refusal(shop.fill(), :estimate)
  var refused = List<Case>()
  for case in cases {
    if not decide(shop.ann, case.id, case.decision, case.has_key) { refused.push(case) }
    shop.remove_dial(case.id)
  }

  if not refused.is_empty() {
    panic("the shop's entries were taken, but not these: {refused}")
  }

  use_up_reserve(shop, wavering.id)
  _ = exec.stop(server, :kill, 0s)
}
