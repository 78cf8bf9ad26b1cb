// One story of slips at the counter, and how each is refused or put right. Each part goes on from
// the one before.
import json
import server/scenarios { TestClient, kill, start }
import ./shop { charge, listed, money, move_credit, outcome, void_payment }

type People { meg: TestClient, walt: TestClient, ann: TestClient }

fn People.answer_with_a_condition(self, polished: Str) {
  _ = shop.quote(@walt, polished, [("Service", 40_000), ("Polish", 8_000)])
  (accept, decline) = ("{polished}/estimates/1/accept", "{polished}/estimates/1/decline")
  for body in [`{"note":"Service only. Do not polish."}`, `{"accept":false}`] {
    expect outcome(@ann.post(accept, body)) == "400 unknown_name"
  }

  expect outcome(@ann.post(decline, `{"note":"Too dear"}`)) == "400 unknown_name"
  expect @ann.post(accept, "Do not polish", :text).status() == 400
  expect @ann.get(polished).text_at("estimates.0.status") == "awaiting_answer"
  expect outcome(charge(@walt, polished, "Polish", 8_000)) == "409 no_accepted_estimate"
  expect @ann.post(accept, `{}`).status() == 200
}

fn People.settle_parts_with_a_note(self, polished: Str) {
  _ = (shop.remove(@walt, polished, "Dial"), shop.remove(@walt, polished, "Crown"))
  expect shop.consent(@ann, polished, 1, true).status() == 200
  paths = ["{polished}/parts/1/keep", "{polished}/parts/2/return"]
  for path in paths { expect @walt.post(path, `{"note":"Posted"}`).status() == 400 }
  for at in 0..2 {
    expect @ann.get(polished).text_at("parts.{at}.status") == "held"
  }

  for path in paths { expect @walt.post(path, "").status() == 200 }
}

fn People.paid(self, repairs: [Text]) -> List<Int> {
  repairs.map(repair => money(@ann, repair).paid)
}

fn People.undo_a_move(self, overpaid: Text, overhaul: Text) {
  expect move_credit(@walt, overpaid, overhaul).status() == 201
  kill()
  start([])
  voided = void_payment(@walt, overpaid, 2, "Wrong watch")
  expect voided.status() == 200 and voided.body == @ann.get(overpaid).json_at("payments.1")
  expect @paid([overpaid, overhaul]) == [40_000, 0]
  expect @ann.get(overhaul).json_at("payments.0.voided") == voided.json_at("voided")
  expect outcome(void_payment(@walt, overhaul, 1)) == "409 already_voided"

  expect move_credit(@walt, overpaid, overhaul).status() == 201
  from_the_other_end = void_payment(@walt, overhaul, 2)
  expect from_the_other_end.body == @ann.get(overhaul).json_at("payments.1")
  expect @ann.get(overpaid).json_at("payments.2.voided") == from_the_other_end.json_at("voided")
  expect listed(@walt, "waiting=refund") == [overpaid] and money(@ann, overpaid).balance == -35_000
}

fn People.undo_a_credit_that_moved_on(self, overpaid: Text, overhaul: Text, next_overhaul: Text) {
  expect move_credit(@walt, overpaid, overhaul).status() == 201
  expect shop.close(@walt, overhaul, "canceled").status() == 200
  expect move_credit(@walt, overhaul, next_overhaul).status() == 201
  earlier = (@ann.get(overpaid).body, @ann.get(overhaul).body)
  expect outcome(void_payment(@walt, overpaid, 4)) == "409 over_refund"
  expect outcome(void_payment(@walt, overhaul, 3)) == "409 over_refund"
  expect (@ann.get(overpaid).body, @ann.get(overhaul).body) == earlier
  expect @paid([overpaid, overhaul, next_overhaul]) == [5_000, 0, 35_000]

  expect void_payment(@walt, next_overhaul, 1).status() == 200
  expect void_payment(@walt, overpaid, 4).status() == 200
  expect @paid([overpaid, overhaul, next_overhaul]) == [40_000, 0, 0]
}

fn People.type_in(self, repair: Str, kind: Str, note: Str) -> Int {
  body = json.object().put("kind", kind).put("amount_cents", 1_000).put("method", "other")
  @walt.post("{repair}/payments", body.put("note", note).finish()).int_at("number")
}

fn People.void_what_only_looks_like_a_move(self, overpaid: Text, next_overhaul: Text) {
  _ = @type_in(overpaid, "refund", "Moved to repair {shop.id_of(next_overhaul)}")
  number = @type_in(next_overhaul, "payment", "Moved from repair {shop.id_of(overpaid)}")
  expect void_payment(@walt, next_overhaul, number).status() == 200
  expect @paid([overpaid, next_overhaul]) == [39_000, 0]
}

fn People.void_a_charge_after_the_handover(self, polished: Text) {
  _ = (charge(@walt, polished, "Service", 40_000), charge(@walt, polished, "Polish", 8_000))
  _ = (shop.pay(@walt, polished, 48_000), shop.close(@walt, polished))
  expect shop.hand_over(@walt, polished).status() == 201
  outcomes =
    [@walt, @ann, @meg, @meg].map(client => outcome(shop.void(client, polished, 2, "Not done")))
  expect outcomes == ["409 closed", "403 forbidden", "200", "409 already_voided"]

  seen = @ann.get(polished)
  expect seen.text_at("work.1.voided.explanation") == "Not done"
  expect seen.text_at("work.1.voided.recorded.by") == "meg"
  expect seen.int_at("bill_cents") == 40_000 and seen.int_at("balance_cents") == -8_000
  expect seen.int_at("handover.balance_cents") == 0
  expect listed(@walt, "waiting=refund").has(polished)
  expect outcome(charge(@meg, polished, "Polish", 1)) == "409 closed"

  expect shop.refund(@walt, polished, 8_000).status() == 201 and money(@ann, polished).balance == 0
  for waiting in ["collection", "payment", "refund"] {
    expect not listed(@walt, "waiting={waiting}").has(polished)
  }
}

test "slips in answers, parts and money are refused or put right" with scenarios {
  shop.with_server(() => {
    (walt, ann) = (shop.hire("walt"), shop.sign_up("ann"))
    people = People { meg: shop.manager(), walt, ann }

    polished = shop.open_repair(walt, "ann")
    people.answer_with_a_condition(polished)
    people.settle_parts_with_a_note(polished)

    overpaid = shop.closed_repair(walt, ann, bill: 5_000, paid: 40_000)
    overhaul = shop.agreed_repair(walt, ann, [("Overhaul", 90_000)])
    next_overhaul = shop.agreed_repair(walt, ann, [("Overhaul", 90_000)])
    people.undo_a_move(overpaid, overhaul)
    people.undo_a_credit_that_moved_on(overpaid, overhaul, next_overhaul)
    people.void_what_only_looks_like_a_move(overpaid, next_overhaul)
    people.void_a_charge_after_the_handover(polished)
  })
}
