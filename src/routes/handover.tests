import tasks
import server/scenarios { TestClient }
import ../shop { hire, manager, outcome, pay, sign_up, with_server }

// Ann's repair is closed with a bill of 200, and she has paid nothing.
fn with_closed_repair(scene: fn(TestClient, TestClient, Str)) {
  with_server(() => {
    (ann, walt) = (sign_up("ann"), hire("walt"))
    repair = shop.billed_repair(walt, ann, 200)
    expect shop.close(walt, repair).status() == 200
    scene(ann, walt, repair)
  })
}

test "a watch goes home once, after its repair is closed with any outcome" with scenarios {
  ending = each("completed", "canceled", "abandoned")
  with_server(() => {
    (ann, walt) = (sign_up("ann"), hire("walt"))
    repair = shop.billed_repair(walt, ann, 200)
    expect outcome(shop.hand_over(walt, repair)) == "409 not_closed"
    expect outcome(shop.hand_over(manager(), repair, "On account")) == "409 not_closed"
    _ = (pay(walt, repair, 200), shop.close(walt, repair, ending))
    expect shop.hand_over(ann, repair).status() == 403
    handover = shop.hand_over(walt, repair)
    expect handover.status() == 201 and ann.get(repair).json_at("handover") == handover.body

    // That refusal comes first, even once money is owed again.
    expect shop.refund(walt, repair, 1).status() == 201
    expect outcome(shop.hand_over(walt, repair)) == "409 already_handed_over"
    expect outcome(shop.hand_over(manager(), repair, "Again")) == "409 already_handed_over"
    expect ann.get("/repairs").json_at("repairs.0.handover") == handover.body
  })
}

test "with even a cent owing, it takes a manager and an explanation" with scenarios {
  with_closed_repair((ann, walt, repair) => {
    _ = pay(walt, repair, 199)
    boss = shop.start_as(each("meg", "nora"))
    expect outcome(shop.hand_over(walt, repair, "On account")) == "409 balance_due"
    expect outcome(shop.hand_over(boss, repair)) == "409 balance_due"
    expect shop.hand_over(boss, repair, "").status() == 400
    expect shop.hand_over(boss, repair, "On account").int_at("balance_cents") == 1
    expect ann.get(repair).text_at("handover.explanation") == "On account"
  })
}

test "a manager who's demoted as she sends a handover can't let a debt go" with scenarios {
  with_closed_repair((ann, _, repair) => {
    (meg, nora) = (manager(), shop.start_as("nora"))
    (late, demotion) = tasks.all(
      () => outcome(shop.hand_over(meg.with_slow_body(900ms), repair, "On account")),
      () => {
        scenarios.wait(300ms)
        shop.appoint(nora, "meg").status()
      },
    )

    expect late == "403 right_ended" and demotion == 204
    expect outcome(shop.hand_over(meg, repair, "On account")) == "409 balance_due"
    expect not ann.get(repair).body.contains("handover")
  })
}

test "of two handovers that race with a voided payment, at most one is taken, with nothing owing"
    with scenarios {
  with_closed_repair((ann, walt, repair) => {
    _ = pay(walt, repair, 200)
    (voiding, handovers) = simulate(only: [], () => {
      tasks.all(
        () => shop.void_payment(walt, repair, 1).status(),
        () => tasks.map_index(2, _ => outcome(shop.hand_over(walt, repair))).sorted(),
      )
    })

    expect voiding == 200
    if ann.get(repair).body.contains("handover") {
      expect handovers == ["201", "409 already_handed_over"]
      expect ann.get(repair).int_at("handover.balance_cents") == 0
    } else {
      expect handovers == ["409 balance_due", "409 balance_due"]
    }
  })
}
