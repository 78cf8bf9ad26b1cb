import tasks
import server/scenarios
import ../shop { Money, accept, charge, outcome, pay, quote, refund, with_agreed_repair }

test "a deposit may reach the latest accepted estimate, and not a cent more" with scenarios {
  with_agreed_repair([("clean", 200)], (ann, walt, repair) => {
    _ = quote(walt, repair, [("clean", 900)])
    expect outcome(pay(walt, repair, 201)) == "409 overpayment"
    for cents in [150, 50] { expect pay(walt, repair, cents).status() == 201 }
    expect outcome(pay(walt, repair, 1)) == "409 overpayment"

    expect accept(ann, repair, 2).status() == 200
    expect pay(walt, repair, 700).int_at("number") == 3
    expect shop.money(ann, repair) == Money { paid: 900, balance: -900 }
  })
}

test "once a repair is closed, the limit is its bill" with scenarios {
  with_agreed_repair([("clean", 200)], (ann, walt, repair) => {
    _ = (charge(walt, repair, "clean", 120), shop.close(walt, repair))
    expect outcome(pay(walt, repair, 121)) == "409 overpayment"
    expect pay(walt, repair, 120).status() == 201
    expect shop.money(ann, repair) == Money { paid: 120, balance: 0 }
  })
}

test "a refund may be for all that's been paid, and not a cent more" with scenarios {
  with_agreed_repair([("clean", 200)], (ann, walt, repair) => {
    expect outcome(refund(walt, repair, 1)) == "409 over_refund"
    _ = (charge(walt, repair, "clean", 200), pay(walt, repair, 80))
    expect outcome(refund(walt, repair, 81)) == "409 over_refund"
    expect refund(walt, repair, 80).status() == 201
    expect shop.money(ann, repair) == Money { paid: 0, balance: 200 }
  })
}

test "what's been paid doesn't hold up a discount, a cheaper estimate or closing" with scenarios {
  with_agreed_repair([("clean", 200)], (ann, walt, repair) => {
    _ = (charge(walt, repair, "clean", 200), pay(walt, repair, 200))
    expect shop.void(walt, repair, 1).status() == 200
    expect quote(walt, repair, [("look", 5)]).status() == 201
    expect accept(ann, repair, 2).status() == 200
    expect shop.close(walt, repair).int_at("balance_cents") == -200

    // A refund is taken even though it leaves her overpaid.
    expect refund(walt, repair, 1).status() == 201
  })
}

test "a voided payment stays listed and no longer counts, unless it's been refunded"
    with scenarios {
  with_agreed_repair([("clean", 200)], (ann, walt, repair) => {
    _ = (pay(walt, repair, 50), pay(walt, repair, 30), refund(walt, repair, 31))
    expect shop.void_payment(ann, repair, 2).status() == 403
    expect shop.void_payment(walt, repair, 4).status() == 404
    expect outcome(shop.void_payment(walt, repair, 1)) == "409 over_refund"
    _ = pay(walt, repair, 1)
    expect shop.void_payment(walt, repair, 1).text_at("voided.recorded.by") == "walt"
    expect outcome(shop.void_payment(walt, repair, 1)) == "409 already_voided"

    seen = ann.get(repair)
    expect seen.int_at("paid_cents") == 0 and seen.int_at("payments.0.amount_cents") == 50
    expect seen.text_at("payments.0.voided.explanation") == "Mistyped"
  })
}

test "a refund can be voided even if that leaves the owner overpaid" with scenarios {
  with_agreed_repair([("clean", 200)], (ann, walt, repair) => {
    _ = (pay(walt, repair, 200), refund(walt, repair, 200), pay(walt, repair, 200))
    expect shop.void_payment(walt, repair, 2).status() == 200
    expect shop.money(ann, repair) == Money { paid: 400, balance: -400 }
  })
}

test "a payment that's refunded and voided at once only comes off once" with scenarios {
  with_agreed_repair([("clean", 200)], (ann, walt, repair) => {
    _ = pay(walt, repair, 200)
    outcomes = simulate(only: [], () => {
      tasks.all(
        () => outcome(refund(walt, repair, 200)),
        () => outcome(shop.void_payment(walt, repair, 1)),
      )
    })

    expect outcomes is ("201", "409 over_refund") | ("409 over_refund", "200")
    expect shop.money(ann, repair) == Money { paid: 0, balance: 0 }
  })
}

test "a payment needs a known kind and method, and an amount within its limits" with scenarios {
  with_agreed_repair([("clean", 200)], (ann, walt, repair) => {
    long_note = "a".repeat(1_001)
    bodies: List<(Text, Text)> = [
      ("kind", `{"kind":"deposit","amount_cents":1,"method":"cash"}`),
      ("method", `{"kind":"payment","amount_cents":1,"method":"cheque"}`),
      ("method", `{"kind":"payment","amount_cents":1}`),
      ("amount_cents", `{"kind":"refund","amount_cents":-1,"method":"cash"}`),
      ("amount_cents", `{"kind":"payment","amount_cents":1000000000001,"method":"cash"}`),
      ("note", `{"kind":"payment","amount_cents":1,"method":"cash","note":"` + long_note + `"}`),
    ]

    for (field, body) in bodies {
      refused = walt.post("{repair}/payments", body)
      expect refused.status() == 400 and refused.text_at("field") == field
    }

    expect outcome(pay(walt, repair, 1_000_000_000_000)) == "409 overpayment"
    expect pay(ann, repair, 1).status() == 403 and pay(walt, "/repairs/none", 1).status() == 404
    expect ann.get(repair).int_at("payments.size") == 0
  })
}

test "payments that race with each other and with the closing stay within the limit"
    with scenarios {
  with_agreed_repair([("clean", 200)], (ann, walt, repair) => {
    _ = charge(walt, repair, "clean", 100)
    (closing, payments) = simulate(only: [], () => {
      tasks.all(
        () => shop.close(walt, repair),
        () => tasks.map_index(3, _ => pay(walt, repair, 100).status()),
      )
    })

    // Only a deposit that came before the closing can be past the bill.
    paid = shop.money(ann, repair).paid
    expect paid == max(closing.int_at("paid_cents"), 100) and paid <= 200
    expect paid == 100 * payments.count(status => status == 201)
  })
}
