import tasks
import server/scenarios
import ../shop {
  accept, charge, decline, hire, open_repair, outcome, quote, sign_up, void, with_agreed_repair,
  with_server,
}

const clean_and_spring: List<(Text, Int)> = [("clean", 200), ("spring", 50)]

test "no work is allowed until an estimate is accepted" with scenarios {
  with_server(() => {
    (ann, walt) = (sign_up("ann"), hire("walt"))
    repair = open_repair(walt, "ann")
    expect outcome(charge(walt, repair, "clean", 0)) == "409 no_accepted_estimate"
    _ = quote(walt, repair, [("clean", 200)])
    expect outcome(charge(walt, repair, "clean", 0)) == "409 no_accepted_estimate"
    _ = decline(ann, repair, 1)
    expect outcome(charge(walt, repair, "clean", 0)) == "409 no_accepted_estimate"
  })
}

test "work is billed up to the agreed prices, and not a cent more" with scenarios {
  with_agreed_repair(clean_and_spring, (ann, walt, repair) => {
    expect charge(ann, repair, "clean", 1).status() == 403
    expect charge(walt, repair, "clean", -1).status() == 400
    expect outcome(charge(walt, repair, "polish", 0)) == "409 not_on_estimate"
    expect outcome(charge(walt, repair, "clean", 251)) == "409 over_estimate"
    expect outcome(charge(walt, repair, "clean", 201)) == "409 over_item_price"
    for cents in [150, 50] { expect charge(walt, repair, "clean", cents).status() == 201 }
    expect outcome(charge(walt, repair, "clean", 1)) == "409 over_item_price"
    expect charge(walt, repair, "spring", 50).int_at("number") == 3
    expect outcome(charge(walt, repair, "spring", 1)) == "409 over_estimate"

    seen = ann.get(repair)
    expect seen.int_at("bill_cents") == 250 and seen.int_at("work.0.charge_cents") == 150
    expect seen.text_at("work.2.item") == "spring" and seen.text_at("work.2.recorded.by") == "walt"
  })
}

test "a revision allows nothing until it's accepted, and then it alone counts" with scenarios {
  with_agreed_repair(clean_and_spring, (ann, walt, repair) => {
    _ = quote(walt, repair, [("clean", 400), ("staff", 90)])
    expect outcome(charge(walt, repair, "staff", 1)) == "409 not_on_estimate"
    expect outcome(charge(walt, repair, "clean", 400)) == "409 over_estimate"
    expect charge(walt, repair, "clean", 200).status() == 201

    expect accept(ann, repair, 2).status() == 200
    expect outcome(charge(walt, repair, "spring", 1)) == "409 not_on_estimate"
    expect charge(walt, repair, "staff", 90).status() == 201
    expect outcome(charge(walt, repair, "clean", 201)) == "409 over_estimate"
  })
}

test "a declined revision leaves the accepted estimate in force" with scenarios {
  with_agreed_repair(clean_and_spring, (ann, walt, repair) => {
    _ = quote(walt, repair, [("staff", 90)])
    expect decline(ann, repair, 2).status() == 200
    expect outcome(charge(walt, repair, "staff", 1)) == "409 not_on_estimate"
    expect charge(walt, repair, "spring", 50).status() == 201
  })
}

test "a revision has to cover the work that's already on the bill" with scenarios {
  with_agreed_repair(clean_and_spring, (_, walt, repair) => {
    _ = charge(walt, repair, "clean", 150)
    expect outcome(quote(walt, repair, [("spring", 900)])) == "409 bill_not_covered"
    expect outcome(quote(walt, repair, [("clean", 149), ("spring", 900)])) == "409 bill_not_covered"
    expect quote(walt, repair, [("clean", 150)]).status() == 201
  })
}

test "a revision can't be accepted once work has outrun it" with scenarios {
  with_agreed_repair(clean_and_spring, (ann, walt, repair) => {
    _ = quote(walt, repair, [("clean", 200)])
    expect charge(walt, repair, "spring", 50).status() == 201
    expect outcome(accept(ann, repair, 2)) == "409 bill_not_covered"
    expect ann.get(repair).text_at("estimates.1.status") == "outdated"
    expect decline(ann, repair, 2).status() == 200
  })
}

test "charges that race with each other and with a cheaper revision stay within it" with scenarios {
  with_agreed_repair(clean_and_spring, (ann, walt, repair) => {
    _ = quote(walt, repair, [("clean", 100)])
    (answer, charges) = simulate(
      only: [],
      () => tasks.all(
        () => outcome(accept(ann, repair, 2)),
        () => tasks.map_index(3, _ => charge(walt, repair, "clean", 100).status()),
      ),
    )

    bill = ann.get(repair).int_at("bill_cents")
    expect (answer, bill) is ("200", 100) | ("409 bill_not_covered", 200)
    expect bill == 100 * charges.count(status => status == 201)
  })
}

test "voided work comes off the bill, and stays on the record" with scenarios {
  with_agreed_repair(clean_and_spring, (ann, walt, repair) => {
    _ = charge(walt, repair, "clean", 200)
    _ = charge(walt, repair, "spring", 50)
    expect void(ann, repair, 1).status() == 403 and void(walt, repair, 3).status() == 404
    expect walt.post("{repair}/work/1/void", `{"explanation":""}`).status() == 400
    expect void(walt, repair, 1).status() == 200
    expect outcome(void(walt, repair, 1)) == "409 already_voided"

    seen = ann.get(repair)
    expect seen.int_at("bill_cents") == 50 and seen.int_at("work.0.charge_cents") == 200
    expect seen.text_at("work.0.voided.explanation") == "Entered twice."

    // A revision may now leave it out, and until one does, it may be charged again.
    expect quote(walt, repair, [("spring", 50)]).status() == 201
    expect charge(walt, repair, "clean", 200).status() == 201
  })
}

test "an owner who's refunded for work that wasn't done can take their watch home" with scenarios {
  with_server(() => {
    (ann, walt) = (sign_up("ann"), hire("walt"))
    repair = shop.closed_repair(walt, ann, bill: 40_000, paid: 40_000)
    expect shop.refund(walt, repair, 40_000).status() == 201
    expect outcome(shop.hand_over(walt, repair)) == "409 balance_due"

    expect outcome(void(shop.manager(), repair, 1, "Not done")) == "200"
    expect void(shop.manager(), repair, 2).status() == 404
    expect outcome(void(walt, repair, each(1, 2))) == "409 closed"
    expect shop.listed(walt, "waiting=payment").is_empty()
    expect shop.hand_over(walt, repair).int_at("balance_cents") == 0
  })
}
