// Tests of the whole server. Those of access, privacy and the store's rules find the routes by
// themselves, including any that are added. The crash tests at the end only cover the requests that
// they send, so a new kind of change needs adding to those.
import json
import tasks
import server/access_test { Customer }
import server/request_search
import server/scenarios { Reply, TestClient, anonymous, power_loss, start }
import server/two_worlds
import ./shop { Money, log_in, manager, sign_up, with_server }

fn set_up_customer(name: Str) -> Customer {
  password = "{name} password"
  renewal = json.object().put("old_password", password).put("new_password", password).finish()
  expect sign_up(name).post("/password", renewal).status() == 200

  (owner, spare, meg) = (log_in(name), log_in(name), manager())
  repair = shop.open_repair(meg, name)
  _ = shop.quote(meg, repair, [("{name} clean", 3)])
  _ = shop.decline(owner, repair, 1)
  _ = shop.quote(meg, repair, [("{name} clean", 2)])
  _ = shop.accept(owner, repair, 2)
  _ = shop.charge(meg, repair, "{name} clean", 1)
  _ = shop.void(meg, repair, 1)
  _ = shop.charge(meg, repair, "{name} clean", 1)
  _ = shop.quote(meg, repair, [("{name} clean", 4)])
  for part in ["crown", "dial", "hand", "stem", "bezel"] {
    _ = shop.remove(meg, repair, "{name} {part}")
  }

  _ = shop.give_back(meg, repair, 1)
  _ = shop.write_off(meg, repair, 2, "{name} rust")
  for number in [3, 4] { _ = shop.consent(owner, repair, number, true) }
  _ = shop.keep(meg, repair, 3)
  _ = (shop.pay(meg, repair, 2, "other"), shop.refund(meg, repair, 1))
  _ = (shop.refund(meg, repair, 1), shop.void_payment(meg, repair, 3))
  _ = shop.close(meg, shop.open_repair(meg, name))
  collected = shop.open_repair(meg, name)
  _ = (shop.close(meg, collected), shop.hand_over(meg, collected, to: "{name} senior"))
  overpaid = shop.closed_repair(meg, owner, bill: 1, paid: 2)
  _ = shop.move_credit(meg, overpaid, shop.agreed_repair(meg, owner, [("{name} clean", 9)]))
  _ = shop.void_payment(meg, overpaid, 2)  // so that a search has a credit to move
  Customer {
    people: [owner],
    staff: [meg],
    staff_only: [
      "POST /repairs",
      "POST /repairs/:id/close",
      "/watchmakers/*",
      "POST /repairs/:id/estimates",
      "/repairs/:id/work/*",
      "POST /repairs/:id/parts/*",
      "/repairs/:id/payments/*",
      "POST /repairs/:id/move-credit",
      "POST /repairs/:id/handover",
    ],
    leavers: [(spare, spare.new_request("POST", "/logout", ""))],
  }
}

test "each route keeps customers apart" with scenarios {
  set_time_limit(5m)
  access_test.run(with_server, set_up_customer)
}

// This fails if a request breaks a rule in state.stet, causes a panic or gets a 500.
test "no sequence of requests breaks a rule" (seed: request_search.Seed) with scenarios {
  set_time_limit(120s)
  request_search.run(with_server, seed, set_up_customer)
}

// This runs in two worlds, and Ann has a repair in only one. It fails if any route then answers Bo
// or a stranger differently.
test "no other customer can tell that Ann has a repair" with scenarios {
  set_time_limit(120s)
  two_worlds.run(with_server, worlds => {
    (ann, bo) = (sign_up("ann"), set_up_customer("bo").people[0])
    meg = manager()
    _ = worlds.secretly(
      owner: ann,
      outsiders: [bo, anonymous()],
      () => meg.post("/repairs", `{"customer":"ann","watch":"Omega"}`),
    )
  })
}

// Ann's repair falls between two of Walt's, where it could shift an id, a page or a cursor.
test "nor can a dismissed watchmaker, even by paging through their own repairs" with scenarios {
  two_worlds.run(with_server, worlds => {
    (ann, walt, meg) = (sign_up("ann"), shop.hire("walt"), manager())
    _ = shop.open_repair(walt, "walt")
    expect meg.delete("/watchmakers/walt").status() == 204
    secret = worlds.secretly(owner: ann, outsiders: [walt], () => {
      opened = meg.post("/repairs", `{"customer":"ann","watch":"Omega"}`)
      repair = "/repairs/{opened.text_at("id")}"
      expect shop.quote(meg, repair, [("clean", 200)]).status() == 201
      expect shop.remove(meg, repair, "crown").status() == 201
      opened
    })

    anns = "/repairs/{secret.text_at("id")}"
    _ = (shop.accept(walt, anns, 1), shop.decline(walt, anns, 1), shop.consent(walt, anns, 1, true))
    _ = shop.open_repair(meg, "walt")
    _ = (walt.get("/repairs?customer=ann"), walt.get("/repairs?customer=ann&status=open&limit=1"))
    for filter in ["", "&status=open", "&customer=walt"] {
      list = "/repairs?limit=1{filter}"
      next = walt.get(list).text_at("next")
      expect walt.get("{list}&from={next}").json_at("next") == "null"
    }
  })
}

// Charges for a task, removes a part and accepts a revision, all at once. Each has its own
// idempotency key.
fn send_changes(ann: TestClient, meg: TestClient, repair: Str) -> (Reply, Reply, Reply) {
  tasks.all(
    () => shop.charge(meg.with_header("idempotency-key", "charge"), repair, "clean", 50),
    () => shop.remove(meg.with_header("idempotency-key", "remove"), repair, "crown"),
    () => shop.accept(ann.with_header("idempotency-key", "accept"), repair, 2),
  )
}

// This runs many times, with a crash, a power loss, a full disk or a failed sync at each write.
test "whatever fails, what was acknowledged is kept, and a retry doesn't charge twice"
    with scenarios {
  set_time_limit(120s)
  with_server(() => {
    (ann, meg) = (sign_up("ann"), manager())
    repair = shop.open_repair(meg, "ann")
    _ = shop.quote(meg, repair, [("clean", 200)])
    _ = shop.accept(ann, repair, 1)
    _ = shop.quote(meg, repair, [("clean", 300)])

    (charged, removed, accepted) = simulate(() => send_changes(ann, meg, repair))
    saved = ann.get(repair)
    if charged.end is :status(201) { expect saved.int_at("bill_cents") == 50 }
    if removed.end is :status(201) { expect saved.int_at("parts.size") == 1 }
    if accepted.end is :status(200) { expect saved.int_at("agreed_estimate") == 2 }

    // A client that got no reply can't tell what was saved, so it tries again.
    retries = send_changes(ann, meg, repair)
    expect (retries.0.status(), retries.1.status(), retries.2.status()) == (201, 201, 200)

    power_loss()
    start([])
    seen = ann.get(repair)
    expect seen.int_at("bill_cents") == 50 and seen.int_at("parts.size") == 1
    expect seen.int_at("agreed_estimate") == 2
  })
}

// Voids a mistaken refund, takes the rest of the bill and hands the watch over, each under its own
// idempotency key.
fn send_collection(meg: TestClient, repair: Str) -> (Reply, Reply, Reply) {
  (
    shop.void_payment(meg.with_header("idempotency-key", "void"), repair, 2),
    shop.pay(meg.with_header("idempotency-key", "pay"), repair, 150),
    shop.hand_over(meg.with_header("idempotency-key", "hand over"), repair),
  )
}

test "whatever fails at collection, acknowledged money is kept, and a retry doesn't count it twice"
    with scenarios {
  set_time_limit(120s)
  with_server(() => {
    (ann, meg) = (sign_up("ann"), manager())
    repair = shop.billed_repair(meg, ann, 200)
    _ = (shop.pay(meg, repair, 50), shop.refund(meg, repair, 20), shop.close(meg, repair))

    (voided, paid, handed_over) = simulate(() => send_collection(meg, repair))
    saved = ann.get(repair)
    if voided.end is :status(200) { expect saved.json_at("payments.1") == voided.body }
    if paid.end is :status(201) { expect saved.json_at("payments.2") == paid.body }
    if handed_over.end is :status(201) { expect saved.json_at("handover") == handed_over.body }

    retries = send_collection(meg, repair)
    expect (retries.0.status(), retries.1.status(), retries.2.status()) == (200, 201, 201)

    power_loss()
    start([])
    seen = ann.get(repair)
    expect seen.int_at("payments.size") == 3 and seen.int_at("paid_cents") == 200
    expect seen.int_at("handover.balance_cents") == 0
    expect shop.listed(meg, "waiting=collection").is_empty()
  })
}

test "whatever fails, a credit is moved whole or not at all, and a retry doesn't move it twice"
    with scenarios {
  set_time_limit(120s)
  with_server(() => {
    (ann, meg) = (sign_up("ann"), manager())
    from = shop.closed_repair(meg, ann, bill: 10, paid: 40)
    to = shop.agreed_repair(meg, ann, [("clean", 200)])
    with_key = meg.with_header("idempotency-key", "move")

    moved = simulate(() => shop.move_credit(with_key, from, to))
    paid = (shop.money(ann, from).paid, shop.money(ann, to).paid)
    expect paid == (10, 30) or (paid == (40, 0) and moved.end is not :status(201))

    retry = shop.move_credit(with_key, from, to)
    expect retry.status() == 201 and retry.int_at("amount_cents") == 30

    power_loss()
    start([])
    expect shop.money(ann, from) == Money { paid: 10, balance: 0 }
    expect shop.money(ann, to) == Money { paid: 30, balance: -30 }
    expect ann.get(from).int_at("payments.size") == 2 and ann.get(to).int_at("payments.size") == 1
  })
}

test "whatever fails, a move is undone whole or not at all" with scenarios {
  set_time_limit(120s)
  with_server(() => {
    (ann, meg) = (sign_up("ann"), manager())
    from = shop.closed_repair(meg, ann, bill: 10, paid: 40)
    to = shop.agreed_repair(meg, ann, [("clean", 200)])
    expect shop.move_credit(meg, from, to).status() == 201
    with_key = meg.with_header("idempotency-key", "undo")

    undone = simulate(() => shop.void_payment(with_key, from, 2))
    paid = (shop.money(ann, from).paid, shop.money(ann, to).paid)
    expect paid == (40, 0) or (paid == (10, 30) and undone.end is not :status(200))
    expect shop.void_payment(with_key, from, 2).status() == 200

    power_loss()
    start([])
    expect (shop.money(ann, from).paid, shop.money(ann, to).paid) == (40, 0)
  })
}
