// One story of answers at the edges: refusals that share a code, a blank item, and the limits on a
// list and on tokens. Each part goes on from the one before.
import server/scenarios { Reply, TestClient }
import ./shop { charge, listed, money, move_credit, outcome, void_payment }

type People { meg: TestClient, walt: TestClient, ann: TestClient }

fn People.move_a_waived_bill(self, waived: Str, unpaid: Str) {
  expect outcome(move_credit(@walt, waived, unpaid)) == "409 no_credit"
  expect shop.void(@meg, waived, 1).status() == 200
  moved = move_credit(@walt, waived, unpaid)
  expect moved.status() == 201 and moved.body == `{"amount_cents":30000}`
  expect money(@walt, waived).balance == 0 and money(@walt, unpaid).balance == 0
}

fn People.undo_it_after_the_handover(self, waived: Text, unpaid: Text) {
  handover = shop.hand_over(@walt, unpaid, "Paid by credit")
  expect handover.status() == 201 and handover.text_at("explanation") == "Paid by credit"
  expect handover.int_at("balance_cents") == 0

  expect void_payment(@walt, waived, 2).status() == 200
  expect money(@walt, waived).balance == -30_000 and money(@walt, unpaid).balance == 30_000
  expect @walt.get(unpaid).json_at("handover") == handover.body
  expect listed(@walt, "waiting=payment") == [unpaid]
  expect listed(@walt, "waiting=refund") == [waived]
  expect listed(@walt, "waiting=collection") == [waived]
}

fn in_full(refused: Reply) -> Text { "{outcome(refused)}: {refused.text_at("message")}" }

fn People.void_each_again(self, waived: Str, unpaid: Str) {
  expect in_full(shop.void(@meg, waived, 1))
    == "409 already_voided: That work has been taken off the bill."
  expect in_full(void_payment(@walt, unpaid, 1))
    == "409 already_voided: That payment or refund has been voided."
}

fn People.charge_for_other_words(self) {
  repair = shop.agreed_repair(@walt, @ann, [("Service", 100)])
  for item in ["service", "\u{13441}"] {
    expect outcome(charge(@walt, repair, item, 1)) == "409 not_on_estimate"
  }

  expect charge(@walt, repair, " ", 1).status() == 400
  expect @walt.get(repair).int_at("work.size") == 0
}

fn People.page_through_201_repairs(self, oldest: Text) {
  for _ in 0..198 { _ = shop.open_repair(@walt, "ann") }
  expect listed(@walt, "").size == 50 and listed(@walt, "limit=200").size == 200

  last_page = "limit=200&from={@walt.get("/repairs?limit=200").text_at("next")}"
  expect listed(@walt, last_page) == [oldest]
  expect @walt.get("/repairs?{last_page}").json_at("next") == "null"
  for limit in [0, 201] { expect @walt.get("/repairs?limit={limit}").status() == 400 }
}

fn log_in_once_too_often() {
  sessions = [shop.sign_up("bo")] + List.filled_by(19, _ => shop.log_in("bo"))
  for session in sessions { expect session.get("/repairs").status() == 200 }

  expect shop.log_in("bo").get("/repairs").status() == 200
  statuses = sessions.map(session => session.get("/repairs").status())
  expect statuses.count(it => it == 401) == 1 and statuses.count(it => it == 200) == 19
}

test "a shop meets the edges of moves, refusals, items, lists and tokens" with scenarios {
  shop.with_server(() => {
    (walt, ann) = (shop.hire("walt"), shop.sign_up("ann"))
    people = People { meg: shop.manager(), walt, ann }

    waived = shop.closed_repair(walt, ann, bill: 30_000, paid: 30_000)
    unpaid = shop.billed_repair(walt, ann, 30_000)
    expect shop.close(walt, unpaid).status() == 200
    people.move_a_waived_bill(waived, unpaid)
    people.undo_it_after_the_handover(waived, unpaid)
    people.void_each_again(waived, unpaid)
    people.charge_for_other_words()
    people.page_through_201_repairs(oldest: waived)
    log_in_once_too_often()
  })
}
