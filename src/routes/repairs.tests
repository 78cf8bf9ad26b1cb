import json
import tasks
import server/scenarios { anonymous, day, move_clock }
import ../shop { hire, manager, open_repair, outcome, sign_up, with_server }

test "the shop opens a repair for a customer who has an account" with scenarios {
  with_server(() => {
    (meg, ann) = (manager(), sign_up("ann"))
    body = `{"customer":"Ann","watch":"Omega 321"}`
    expect anonymous().post("/repairs", body).status() == 401
    expect ann.post("/repairs", body).status() == 403

    opened = meg.post("/repairs", body)
    expect opened.status() == 201
    expect opened.text_at("customer") == "ann" and opened.text_at("opened.by") == "meg"

    expect meg.post("/repairs", `{"customer":"bo","watch":"Seiko"}`).text_at("field") == "customer"
    expect meg.post("/repairs", `{"customer":"ann","watch":" "}`).text_at("field") == "watch"
  })
}

test "a customer sees only their own repairs, and the shop sees them all" with scenarios {
  with_server(() => {
    (meg, ann, bo) = (manager(), sign_up("ann"), sign_up("bo"))
    (anns, _) = (open_repair(meg, "ann"), open_repair(meg, "bo"))
    expect ann.get(anns).text_at("watch") == "ann's Omega"
    expect meg.get(anns).body == ann.get(anns).body
    expect bo.get(anns).status() == 404 and bo.get(anns).body == bo.get("/repairs/none").body
    expect anonymous().get(anns).status() == 401

    expect bo.get("/repairs").int_at("repairs.size") == 1
    expect bo.get("/repairs").text_at("repairs.0.customer") == "bo"
    expect meg.get("/repairs").int_at("repairs.size") == 2
  })
}

test "repairs are listed in pages, newest first" with scenarios {
  with_server(() => {
    (meg, ann) = (manager(), sign_up("ann"))
    paths = List.filled_by(3, _ => open_repair(meg, "ann"))
    for client in [meg, ann] {
      first = client.get("/repairs?limit=2")
      expect first.int_at("repairs.size") == 2 and paths[2].ends_with(first.text_at("repairs.0.id"))
      last = client.get("/repairs?limit=2&from={first.text_at("next")}")
      expect paths[0].ends_with(last.text_at("repairs.0.id")) and last.json_at("next") == "null"
    }
  })
}

test "a list can be narrowed to the open or the closed repairs" with scenarios {
  with_server(() => {
    (meg, ann) = (manager(), sign_up("ann"))
    (waiting, done) = (open_repair(meg, "ann"), open_repair(meg, "ann"))
    _ = shop.close(meg, done)
    for client in [meg, ann] {
      for (status, path) in [("open", waiting), ("closed", done)] {
        listed = client.get("/repairs?status={status}")
        expect listed.int_at("repairs.size") == 1 and path.ends_with(listed.text_at("repairs.0.id"))
        expect listed.text_at("repairs.0.status") == status
      }
    }

    expect sign_up("bo").get("/repairs?status=open").int_at("repairs.size") == 0
  })
}

test "a list of waiting repairs skips none when one is dealt with between pages" with scenarios {
  with_server(() => {
    (meg, ann) = (manager(), sign_up("ann"))
    paths = List.filled_by(3, _ => shop.billed_repair(meg, ann, 5))
    for path in paths { _ = shop.close(meg, path) }
    (client, query) = each((meg, ""), (meg, "&customer=ann&status=closed"), (ann, ""))
    next = client.get("/repairs?waiting=payment&limit=1{query}").text_at("next")
    expect shop.pay(meg, paths[2], 5).status() == 201
    expect shop.listed(client, "waiting=payment&from={next}{query}") == [paths[1], paths[0]]
  })
}

test "a list finds a customer by just the names that open a repair for them" with scenarios {
  with_server(() => {
    (meg, zoe) = (manager(), sign_up("Zoë Ann"))
    for name in ["ZOË ANN", "zoe\u{308} ann", " Zoë Ann ", "Zoë", "\u{0}", "z".repeat(9_000)] {
      opened = meg.post("/repairs", json.object().put("customer", name).put("watch", "x").finish())
      expected: List<Text> = if opened.status() == 201 { shop.listed(zoe, "") } else { [] }
      for client in [meg, zoe] {
        expect shop.listed(client, "customer={name.percent_encode()}") == expected
      }
    }

    // A filter that's left empty filters nothing.
    expect shop.listed(meg, "customer=&waiting=&status=") == shop.listed(meg, "")
    expect not shop.listed(meg, "").is_empty()
  })
}

test "however a repair ends, it closes only once every part is accounted for" with scenarios {
  ending = each("completed", "canceled", "abandoned")
  with_server(() => {
    (ann, walt) = (sign_up("ann"), hire("walt"))
    repair = open_repair(walt, "ann")
    for part in ["crown", "dial", "stem"] { _ = shop.remove(walt, repair, part) }
    _ = shop.give_back(walt, repair, 1)
    _ = shop.write_off(walt, repair, 3, "It snapped.")
    expect outcome(shop.close(walt, repair, ending)) == "409 parts_outstanding"

    // Consent alone doesn't say where the part went.
    _ = shop.consent(ann, repair, 2, true)
    expect outcome(shop.close(walt, repair, ending)) == "409 parts_outstanding"
    _ = shop.keep(walt, repair, 2)
    expect shop.close(ann, repair, ending).status() == 403
    expect shop.close(walt, repair, ending).status() == 200
    expect ann.get(repair).text_at("closed.outcome") == ending
  })
}

test "a closed repair takes no more estimates, answers, work or parts" with scenarios {
  with_server(() => {
    (ann, walt) = (sign_up("ann"), hire("walt"))
    repair = open_repair(walt, "ann")
    _ = shop.quote(walt, repair, [("clean", 200)])
    _ = shop.accept(ann, repair, 1)
    _ = shop.charge(walt, repair, "clean", 100)
    _ = shop.quote(walt, repair, [("clean", 300)])
    expect shop.close(walt, repair).int_at("bill_cents") == 100
    expect ann.get(repair).text_at("estimates.1.status") == "lapsed"

    replies = [
      shop.quote(walt, repair, [("clean", 400)]),
      shop.accept(ann, repair, 2),
      shop.charge(walt, repair, "clean", 1),
      shop.void(walt, repair, 1),
      shop.remove(walt, repair, "crown"),
      shop.consent(ann, repair, 1, true),
      shop.give_back(walt, repair, 1),
      shop.close(walt, repair, "canceled"),
    ]

    for reply in replies { expect outcome(reply) == "409 closed" }
  })
}

test "years of silence from an owner accept nothing and consent to nothing" with scenarios {
  with_server(() => {
    _ = sign_up("ann")
    repair = open_repair(manager(), "ann")
    _ = shop.quote(manager(), repair, [("clean", 200)])
    _ = shop.remove(manager(), repair, "crown")

    move_clock(day * 3_000)
    meg = manager()
    expect outcome(shop.charge(meg, repair, "clean", 1)) == "409 no_accepted_estimate"
    expect outcome(shop.keep(meg, repair, 1)) == "409 no_consent"
    expect outcome(shop.close(meg, repair, "abandoned")) == "409 parts_outstanding"
  })
}

test "a part that's removed as the repair closes is never left behind" with scenarios {
  with_server(() => {
    (_, walt) = (sign_up("ann"), hire("walt"))
    repair = open_repair(walt, "ann")
    outcomes = simulate(only: [], () => {
      tasks.all(
        () => outcome(shop.close(walt, repair)),
        () => outcome(shop.remove(walt, repair, "crown")),
      )
    })

    expect outcomes is ("200", "409 closed") | ("409 parts_outstanding", "201")
  })
}
