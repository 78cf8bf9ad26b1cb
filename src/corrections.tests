// One story of slips at the counter, and how each is refused or put right. Each part goes on from
// the one before.
import json
import server/scenarios { TestClient, kill, start }
import ./shop { charge, listed, money, move_credit, outcome, void_payment }

type People { meg: TestClient, walt: TestClient, ann: TestClient }

fn People.answer_with_a_condition(self, a: Str) {
  _ = shop.quote(@walt, a, [("Service", 40_000), ("Polish", 8_000)])
  (accept, decline) = ("{a}/estimates/1/accept", "{a}/estimates/1/decline")
  for body in [`{"note":"Service only. Do not polish."}`, `{"accept":false}`] {
    expect outcome(@ann.post(accept, body)) == "400 unknown_name"
  }

  expect outcome(@ann.post(decline, `{"note":"Too dear"}`)) == "400 unknown_name"
  expect @ann.post(accept, "Do not polish", :text).status() == 400
  expect @ann.get(a).text_at("estimates.0.status") == "awaiting_answer"
  expect outcome(charge(@walt, a, "Polish", 8_000)) == "409 no_accepted_estimate"
  expect @ann.post(accept, `{}`).status() == 200
}

fn People.settle_parts_with_a_note(self, a: Str) {
  _ = (shop.remove(@walt, a, "Dial"), shop.remove(@walt, a, "Crown"))
  expect shop.consent(@ann, a, 1, true).status() == 200
  paths = ["{a}/parts/1/keep", "{a}/parts/2/return"]
  for path in paths { expect @walt.post(path, `{"note":"Posted"}`).status() == 400 }
  for at in 0..2 { expect @ann.get(a).text_at("parts.{at}.status") == "held" }
  for path in paths { expect @walt.post(path, "").status() == 200 }
}

fn People.paid(self, repairs: [Text]) -> List<Int> { repairs.map(repair => money(@ann, repair).0) }

fn People.undo_a_move(self, b: Text, c: Text) {
  expect move_credit(@walt, b, c).status() == 201
  kill()
  start([])
  voided = void_payment(@walt, b, 2, "Wrong watch")
  expect voided.status() == 200 and voided.body == @ann.get(b).json_at("payments.1")
  expect @paid([b, c]) == [40_000, 0]
  expect @ann.get(c).json_at("payments.0.voided") == voided.json_at("voided")
  expect outcome(void_payment(@walt, c, 1)) == "409 already_voided"

  expect move_credit(@walt, b, c).status() == 201
  from_the_other_end = void_payment(@walt, c, 2)
  expect from_the_other_end.body == @ann.get(c).json_at("payments.1")
  expect @ann.get(b).json_at("payments.2.voided") == from_the_other_end.json_at("voided")
  expect listed(@walt, "waiting=refund") == [b] and money(@ann, b).1 == -35_000
}

fn People.undo_a_credit_that_moved_on(self, b: Text, c: Text, d: Text) {
  expect move_credit(@walt, b, c).status() == 201
  expect shop.close(@walt, c, "canceled").status() == 200
  expect move_credit(@walt, c, d).status() == 201
  earlier = (@ann.get(b).body, @ann.get(c).body)
  expect outcome(void_payment(@walt, b, 4)) == "409 over_refund"
  expect outcome(void_payment(@walt, c, 3)) == "409 over_refund"
  expect (@ann.get(b).body, @ann.get(c).body) == earlier and @paid([b, c, d]) == [5_000, 0, 35_000]

  expect void_payment(@walt, d, 1).status() == 200 and void_payment(@walt, b, 4).status() == 200
  expect @paid([b, c, d]) == [40_000, 0, 0]
}

fn People.type_in(self, repair: Str, kind: Str, note: Str) -> Int {
  body = json.object().put("kind", kind).put("amount_cents", 1_000).put("method", "other")
  @walt.post("{repair}/payments", body.put("note", note).finish()).int_at("number")
}

fn People.void_what_only_looks_like_a_move(self, b: Text, d: Text) {
  _ = @type_in(b, "refund", "Moved to repair {shop.id_of(d)}")
  number = @type_in(d, "payment", "Moved from repair {shop.id_of(b)}")
  expect void_payment(@walt, d, number).status() == 200 and @paid([b, d]) == [39_000, 0]
}

fn People.void_a_charge_after_the_handover(self, a: Text) {
  _ = (charge(@walt, a, "Service", 40_000), charge(@walt, a, "Polish", 8_000))
  _ = (shop.pay(@walt, a, 48_000), shop.close(@walt, a))
  expect shop.hand_over(@walt, a).status() == 201
  outcomes = [@walt, @ann, @meg, @meg].map(client => outcome(shop.void(client, a, 2, "Not done")))
  expect outcomes == ["409 closed", "403 forbidden", "200", "409 already_voided"]

  seen = @ann.get(a)
  expect seen.text_at("work.1.voided.explanation") == "Not done"
  expect seen.text_at("work.1.voided.recorded.by") == "meg"
  expect seen.int_at("bill_cents") == 40_000 and seen.int_at("balance_cents") == -8_000
  expect seen.int_at("handover.balance_cents") == 0 and listed(@walt, "waiting=refund").has(a)
  expect outcome(charge(@meg, a, "Polish", 1)) == "409 closed"

  expect shop.refund(@walt, a, 8_000).status() == 201 and money(@ann, a).1 == 0
  for waiting in ["collection", "payment", "refund"] {
    expect not listed(@walt, "waiting={waiting}").has(a)
  }
}

test "slips in answers, parts and money are refused or put right" with scenarios {
  shop.with_server(() => {
    (walt, ann) = (shop.hire("walt"), shop.sign_up("ann"))
    people = People { meg: shop.manager(), walt, ann }

    a = shop.open_repair(walt, "ann")
    people.answer_with_a_condition(a)
    people.settle_parts_with_a_note(a)

    b = shop.closed_repair(walt, ann, bill: 5_000, paid: 40_000)
    c = shop.agreed_repair(walt, ann, [("Overhaul", 90_000)])
    d = shop.agreed_repair(walt, ann, [("Overhaul", 90_000)])
    people.undo_a_move(b, c)
    people.undo_a_credit_that_moved_on(b, c, d)
    people.void_what_only_looks_like_a_move(b, d)
    people.void_a_charge_after_the_handover(a)
  })
}
