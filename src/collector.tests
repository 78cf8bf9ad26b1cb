// One story of a collector who puts each credit towards another watch. Each part goes on from the
// one before.
import tasks
import server/scenarios { Reply, TestClient, kill, start }
import ./shop { agreed_repair, closed_repair, id_of, listed, money, move_credit, outcome, pay }

type People { walt: TestClient, ann: TestClient }

fn People.move_under_key(self, a: Str, b: Str) -> Reply {
  move_credit(@walt.with_header("idempotency-key", "move"), a, b)
}

fn People.put_it_towards_an_open_repair(self, a: Str, b: Str) {
  expect pay(@walt, b, 10_000).status() == 201 and listed(@walt, "waiting=refund") == [a]
  moved = @move_under_key(a, b)
  expect moved.status() == 201 and moved.body == `{"amount_cents":35000}`

  (from, to) = (@ann.get(a), @ann.get(b))
  for seen in [from, to] {
    expect seen.int_at("payments.1.number") == 2
      and seen.int_at("payments.1.amount_cents") == 35_000
    expect seen.text_at("payments.1.method") == "other"
    expect seen.text_at("payments.1.recorded.by") == "walt"
  }

  expect from.text_at("payments.1.kind") == "refund" and to.text_at("payments.1.kind") == "payment"
  expect from.text_at("payments.1.note") == "Moved to repair {id_of(b)}"
  expect to.text_at("payments.1.note") == "Moved from repair {id_of(a)}"
  expect from.json_at("payments.1.recorded") == to.json_at("payments.1.recorded")
  expect money(@ann, a) == (5_000, 0) and money(@ann, b).0 == 45_000
  expect listed(@walt, "waiting=refund").is_empty()
}

fn People.retry_after_a_crash(self, a: Str, b: Str) {
  earlier = (@ann.get(a).body, @ann.get(b).body)
  kill()
  start([])
  repeated = @move_under_key(a, b)
  expect repeated.status() == 201 and repeated.body == `{"amount_cents":35000}`
  expect outcome(move_credit(@walt, a, b)) == "409 no_credit"
  expect (@ann.get(a).body, @ann.get(b).body) == earlier
}

fn People.put_it_towards_a_final_bill(self, c: Str, d: Str) {
  expect shop.hand_over(@walt, c).status() == 201
  moved = move_credit(@walt, c, d)
  expect moved.status() == 201 and moved.int_at("amount_cents") == 2_000
  expect money(@ann, c).1 == 0 and @ann.get(c).int_at("handover.balance_cents") == -2_000
  expect money(@ann, d).1 == 3_000
  expect pay(@walt, d, 3_000).status() == 201 and shop.hand_over(@walt, d).status() == 201
}

fn People.make_mistakes(self, b: Str, d: Str, e: Str, f: Str, g: Str) {
  repairs = listed(@walt, "")
  earlier = repairs.map(repair => @walt.get(repair).body)
  expect outcome(move_credit(@walt, e, f)) == "409 different_owner"
  expect move_credit(@walt, e, e).status() == 400
  expect move_credit(@walt, e, "/repairs/nope").status() == 404
  expect move_credit(@ann, e, g).status() == 403
  expect outcome(move_credit(@walt, b, g)) == "409 not_closed"
  expect outcome(move_credit(@walt, d, f)) == "409 no_credit"
  expect repairs.map(repair => @walt.get(repair).body) == earlier
}

fn People.run_out_of_room(self, e: Str, g: Str) {
  for _ in 0..200 { expect pay(@walt, g, 1).status() == 201 }
  expect outcome(move_credit(@walt, e, g)) == "409 record_full"
  expect @ann.get(e).int_at("payments.size") == 1 and money(@ann, e).1 == -3_000
}

fn People.race_and_then_undo_it(self, e: Str, b: Str) {
  replies = tasks.map_index(20, _ => move_credit(@walt, e, b))
  expect replies.count(it => it.status() == 201 and it.int_at("amount_cents") == 3_000) == 1
  expect replies.count(it => outcome(it) == "409 no_credit") == 19
  expect money(@ann, b).0 == 48_000

  expect shop.void_payment(@walt, b, 3, "Wrong watch").status() == 200
  expect money(@ann, b).0 == 45_000
  expect outcome(shop.void_payment(@walt, e, 2, "Wrong watch")) == "409 already_voided"
  expect listed(@walt, "waiting=refund") == [e] and money(@ann, e).1 == -3_000
}

test "a collector's credits go towards her other watches" with scenarios {
  shop.with_server(() => {
    (walt, ann, bo) = (shop.hire("walt"), shop.sign_up("ann"), shop.sign_up("bo"))
    people = People { walt, ann }

    a = closed_repair(walt, ann, bill: 5_000, paid: 40_000, ending: "canceled")
    b = agreed_repair(walt, ann, [("Overhaul", 90_000)])
    people.put_it_towards_an_open_repair(a, b)
    people.retry_after_a_crash(a, b)

    c = closed_repair(walt, ann, bill: 8_000, paid: 10_000)
    d = closed_repair(walt, ann, bill: 12_000, paid: 7_000)
    people.put_it_towards_a_final_bill(c, d)

    e = closed_repair(walt, ann, bill: 1_000, paid: 4_000)
    f = agreed_repair(walt, bo, [("Overhaul", 100_000)])
    g = agreed_repair(walt, ann, [("Overhaul", 100_000)])
    people.make_mistakes(b, d, e, f, g)
    people.run_out_of_room(e, g)
    people.race_and_then_undo_it(e, b)
  })
}
