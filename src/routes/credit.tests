import tasks
import server/scenarios { TestClient }
import ../shop { Money, agreed_repair, closed_repair, money, outcome }

// Ann has a closed repair with a refund of 30 due.
fn with_credit(scene: fn(TestClient, TestClient, Str)) {
  shop.with_server(() => {
    (ann, walt) = (shop.sign_up("ann"), shop.hire("walt"))
    scene(ann, walt, closed_repair(walt, ann, bill: 10, paid: 40))
  })
}

test "a credit that the other repair can't take in full isn't moved at all" with scenarios {
  with_credit((ann, walt, from) => {
    unquoted = shop.open_repair(walt, "ann")
    cheaper = agreed_repair(walt, ann, [("clean", 29)])
    _ = shop.quote(walt, cheaper, [("clean", 30)])
    for to in [unquoted, cheaper, closed_repair(walt, ann, bill: 30, paid: 1)] {
      earlier = (ann.get(from).body, ann.get(to).body)
      expect outcome(shop.move_credit(walt, from, to)) == "409 overpayment"
      expect (ann.get(from).body, ann.get(to).body) == earlier
    }

    _ = shop.accept(ann, cheaper, 2)
    expect shop.move_credit(walt, from, cheaper).body == `{"amount_cents":30}`
    expect money(ann, from) == Money { paid: 10, balance: 0 }
    expect money(ann, cheaper) == Money { paid: 30, balance: -30 }
  })
}

test "a credit can pay off a watch that has gone home" with scenarios {
  with_credit((ann, walt, from) => {
    to = closed_repair(walt, ann, bill: 31, paid: 1)
    expect shop.hand_over(shop.manager(), to, "On account").status() == 201
    expect shop.move_credit(walt, from, to).status() == 201
    expect money(ann, to) == Money { paid: 31, balance: 0 }
    expect shop.listed(walt, "waiting=payment").is_empty()
  })
}

test "a move needs a watchmaker, and two different repairs that exist" with scenarios {
  with_credit((ann, walt, from) => {
    (open, missing) = (shop.open_repair(walt, "ann"), "/repairs/nope")
    for to in [missing, "/repairs/", "{from} ", "/repairs/{"a".repeat(65_000)}"] {
      expect shop.move_credit(walt, from, to).status() == 404
      expect shop.move_credit(walt, open, to).status() == 404
    }

    expect shop.move_credit(walt, missing, from).status() == 404
    expect shop.move_credit(walt, missing, missing).status() == 404
    expect shop.move_credit(ann, from, missing).status() == 403
    for refused in [
      shop.move_credit(walt, from, from),
      shop.move_credit(walt, open, open),
      walt.post("{from}/move-credit", `{}`),
    ] {
      expect refused.status() == 400 and refused.text_at("field") == "to"
    }

    expect money(ann, from) == Money { paid: 40, balance: -30 }
  })
}

test "a move and a handover each say why they need a closed repair" with scenarios {
  with_credit((_, walt, closed) => {
    open = shop.open_repair(walt, "ann")
    (moving, leaving) = (shop.move_credit(walt, open, closed), shop.hand_over(walt, open))
    expect outcome(moving) == "409 not_closed" and moving.text_at("message").contains("credit")
    expect outcome(leaving) == "409 not_closed" and leaving.text_at("message").contains("watch")
  })
}

test "of two credits and a payment that race for the same room, only one is taken" with scenarios {
  with_credit((ann, walt, first) => {
    second = closed_repair(walt, ann, bill: 10, paid: 40)
    to = agreed_repair(walt, ann, [("clean", 59)])
    (first_move, second_move, payment) = simulate(only: [], () => {
      tasks.all(
        () => outcome(shop.move_credit(walt, first, to)),
        () => outcome(shop.move_credit(walt, second, to)),
        () => outcome(shop.pay(walt, to, 30)),
      )
    })

    expect [first_move, second_move, payment].sorted()
      == ["201", "409 overpayment", "409 overpayment"]
    expect money(ann, to).paid == 30
    expect money(ann, first).paid == if first_move == "201" { 10 } else { 40 }
    expect money(ann, second).paid == if second_move == "201" { 10 } else { 40 }
  })
}

test "of voids at both ends of a move and a refund of its payment, only one is taken"
    with scenarios {
  with_credit((ann, walt, from) => {
    to = agreed_repair(walt, ann, [("clean", 30)])
    expect shop.move_credit(walt, from, to).status() == 201
    outcomes = simulate(only: [], () => {
      tasks.all(
        () => outcome(shop.void_payment(walt, from, 2)),
        () => outcome(shop.void_payment(walt, to, 1)),
        () => outcome(shop.refund(walt, to, 1)),
      )
    })

    expect (outcomes, money(ann, from).paid, money(ann, to).paid) is (
      ("200", "409 already_voided", "409 over_refund"),
      40,
      0,
    )
      | (("409 already_voided", "200", "409 over_refund"), 40, 0)
      | (("409 over_refund", "409 over_refund", "201"), 10, 29)
  })
}

type Which = Int where 0 <= it <= 2
type FromNewest = Int where 0 <= it <= 1
type Shuffle = move(from: Which, to: Which) | void(Which, FromNewest) | close(Which)
type Shuffles = List<Shuffle> where 20 <= it.size <= 40

// Only cash has really changed hands, so that's all that Ann's repairs may show as paid.
test "however credits are moved and entries voided, no money is made or lost" (steps: Shuffles)
    with scenarios {
  set_time_limit(120s)
  with_credit((ann, walt, first) => {
    repairs = [copy first] + List.filled_by(2, _ => agreed_repair(walt, ann, [("clean", 90)]))
    expect shop.pay(walt, repairs[1], 7).status() == 201
    expect shop.move_credit(walt, first, repairs[1]).status() == 201
    var cash = 47
    for step in steps {
      reply = match step {
        :move(from, to) => shop.move_credit(walt, repairs[from], repairs[to])
        :void(which, from_newest) => {
          newest = ann.get(repairs[which]).int_at("payments.size")
          shop.void_payment(walt, repairs[which], newest - from_newest)
        }
        :close(which) => shop.close(walt, repairs[which])
      }

      expect reply.status() < 500
      if step is :void(_, _) and reply.status() == 200 and reply.text_at("method") == "cash" {
        cash -= reply.int_at("amount_cents")
      }

      expect repairs.map(repair => money(ann, repair).paid).sum() == cash
    }
  })
}
