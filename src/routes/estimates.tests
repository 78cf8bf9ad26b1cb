import server/scenarios
import ../shop { hire, open_repair, outcome, quote, sign_up, with_server }

test "a watchmaker writes an estimate and a revision, and the owner reads both" with scenarios {
  with_server(() => {
    (ann, walt) = (sign_up("ann"), hire("walt"))
    repair = open_repair(walt, "ann")
    expect quote(ann, repair, [("clean", 1)]).status() == 403
    expect quote(walt, "/repairs/none", [("clean", 1)]).status() == 404
    expect quote(walt, repair, [("clean", 200)]).int_at("number") == 1
    expect quote(walt, repair, [("clean", 200), ("spring", 50)]).int_at("number") == 2

    seen = ann.get(repair)
    expect seen.int_at("estimates.0.total_cents") == 200
    expect seen.int_at("estimates.1.total_cents") == 250
    expect seen.json_at("estimates.1.lines.1") == `{"item":"spring","kind":"task","price_cents":50}`
  })
}

test "an estimate needs lines, each with its own item and a price in range" with scenarios {
  with_server(() => {
    (_, walt) = (sign_up("ann"), hire("walt"))
    repair = open_repair(walt, "ann")
    expect quote(walt, repair, []).status() == 400
    expect quote(walt, repair, [("clean", 1), ("clean", 2)]).status() == 400
    expect quote(walt, repair, [("", 1)]).status() == 400
    expect quote(walt, repair, [("clean", -1)]).status() == 400
    expect quote(walt, repair, [("clean", 10_000_000_001)]).status() == 400
    expect quote(walt, repair, List.filled_by(101, i => ("screw {i}", 1))).status() == 400
    expect quote(walt, repair, [("clean", 0), ("dial", 10_000_000_000)]).status() == 201
  })
}

test "a repair holds 50 estimates" with scenarios {
  with_server(() => {
    (_, walt) = (sign_up("ann"), hire("walt"))
    repair = open_repair(walt, "ann")
    for price in 0..50 {
      expect quote(walt, repair, [("clean", price)]).status() == 201
    }

    expect outcome(quote(walt, repair, [("clean", 1)])) == "409 record_full"
  })
}
