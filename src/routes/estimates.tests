import tasks
import server/scenarios
import ../shop { accept, decline, hire, manager, open_repair, outcome, quote, sign_up, with_server }

test "a watchmaker writes an estimate and a revision, and the owner reads both" with scenarios {
  with_server(() => {
    (ann, walt) = (sign_up("ann"), hire("walt"))
    repair = open_repair(walt, "ann")
    expect quote(ann, repair, [("clean", 1)]).status() == 403
    expect quote(walt, "/repairs/none", [("clean", 1)]).status() == 404
    expect quote(walt, repair, [("clean", 200)]).int_at("number") == 1
    expect quote(walt, repair, [("clean", 200), ("spring", 50)]).int_at("number") == 2

    seen = ann.get(repair)
    expect seen.int_at("estimates.0.total_cents") == 200
    expect seen.int_at("estimates.1.total_cents") == 250
    expect seen.json_at("estimates.1.lines.1") == `{"item":"spring","kind":"task","price_cents":50}`
  })
}

test "an estimate needs lines, each with its own item and a price in range" with scenarios {
  with_server(() => {
    (_, walt) = (sign_up("ann"), hire("walt"))
    repair = open_repair(walt, "ann")
    expect quote(walt, repair, []).status() == 400
    expect quote(walt, repair, [("clean", 1), ("clean", 2)]).status() == 400
    expect quote(walt, repair, [("", 1)]).status() == 400
    expect quote(walt, repair, [("clean", -1)]).status() == 400
    expect quote(walt, repair, [("clean", 10_000_000_001)]).status() == 400
    expect quote(walt, repair, List.filled_by(101, i => ("screw {i}", 1))).status() == 400
    expect quote(walt, repair, [("clean", 0), ("dial", 10_000_000_000)]).status() == 201
  })
}

test "a repair holds 50 estimates" with scenarios {
  with_server(() => {
    (_, walt) = (sign_up("ann"), hire("walt"))
    repair = open_repair(walt, "ann")
    for price in 0..50 {
      expect quote(walt, repair, [("clean", price)]).status() == 201
    }

    expect outcome(quote(walt, repair, [("clean", 1)])) == "409 record_full"
  })
}

test "only the owner answers an estimate, and only once" with scenarios {
  with_server(() => {
    (ann, bo, walt) = (sign_up("ann"), sign_up("bo"), hire("walt"))
    repair = open_repair(walt, "ann")
    _ = quote(walt, repair, [("clean", 200)])
    for (client, refusal) in [
      (bo, "404 not_found"),
      (walt, "403 not_owner"),
      (manager(), "403 not_owner"),
    ] {
      expect outcome(accept(client, repair, 1)) == refusal
      expect outcome(decline(client, repair, 1)) == refusal
    }

    for number in [-1, 0, 2] { expect accept(ann, repair, number).status() == 404 }
    expect ann.get(repair).text_at("estimates.0.status") == "awaiting_answer"

    expect accept(ann, repair, 1).text_at("answered.by") == "ann"
    expect outcome(decline(ann, repair, 1)) == "409 already_answered"
    expect walt.get(repair).text_at("estimates.0.status") == "accepted"
  })
}

test "a revision replaces a waiting estimate, but an accepted one only once it's accepted"
    with scenarios {
  with_server(() => {
    (ann, walt) = (sign_up("ann"), hire("walt"))
    repair = open_repair(walt, "ann")
    for price in [100, 200] { _ = quote(walt, repair, [("clean", price)]) }
    expect outcome(accept(ann, repair, 1)) == "409 superseded"
    expect ann.get(repair).text_at("estimates.0.status") == "superseded"
    expect accept(ann, repair, 2).status() == 200

    _ = quote(walt, repair, [("clean", 300)])
    expect ann.get(repair).int_at("agreed_estimate") == 2
    expect decline(ann, repair, 3).text_at("status") == "declined"
    expect ann.get(repair).int_at("agreed_estimate") == 2

    _ = quote(walt, repair, [("clean", 250)])
    expect accept(ann, repair, 4).status() == 200
    expect ann.get(repair).int_at("agreed_estimate") == 4
  })
}

test "an owner never accepts a revision that arrives as they answer" with scenarios {
  with_server(() => {
    (ann, walt) = (sign_up("ann"), hire("walt"))
    repair = open_repair(walt, "ann")
    _ = quote(walt, repair, [("clean", 100)])
    (answer, _) = simulate(only: [], () => {
      tasks.all(() => outcome(accept(ann, repair, 1)), () => quote(walt, repair, [("clean", 900)]))
    })

    seen = ann.get(repair)
    expect (answer, seen.text_at("estimates.0.status")) is ("200", "accepted")
      | ("409 superseded", "superseded")
    expect seen.text_at("estimates.1.status") == "awaiting_answer"
  })
}

test "of a yes and a no that arrive together, the one that's acknowledged is kept" with scenarios {
  with_server(() => {
    (ann, walt) = (sign_up("ann"), hire("walt"))
    repair = open_repair(walt, "ann")
    _ = quote(walt, repair, [("clean", 100)])
    (yes, no) = simulate(only: [], () => {
      tasks.all(() => outcome(accept(ann, repair, 1)), () => outcome(decline(ann, repair, 1)))
    })

    expect (yes, no, ann.get(repair).text_at("estimates.0.status")) is (
      "200",
      "409 already_answered",
      "accepted",
    ) | ("409 already_answered", "200", "declined")
  })
}
