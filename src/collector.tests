// One story of a collector who puts each credit towards another watch. Each part goes on from the
// one before.
import tasks
import server/scenarios { Reply, TestClient, kill, start }
import ./shop {
  Money, agreed_repair, closed_repair, id_of, listed, money, move_credit, outcome, pay,
}

type People { walt: TestClient, ann: TestClient }

fn People.move_under_key(self, from: Str, to: Str) -> Reply {
  move_credit(@walt.with_header("idempotency-key", "move"), from, to)
}

fn People.put_it_towards_an_open_repair(self, canceled: Str, overhaul: Str) {
  expect pay(@walt, overhaul, 10_000).status() == 201
  expect listed(@walt, "waiting=refund") == [canceled]
  moved = @move_under_key(canceled, overhaul)
  expect moved.status() == 201 and moved.body == `{"amount_cents":35000}`

  (from, to) = (@ann.get(canceled), @ann.get(overhaul))
  for seen in [from, to] {
    expect seen.int_at("payments.1.number") == 2
    expect seen.int_at("payments.1.amount_cents") == 35_000
    expect seen.text_at("payments.1.method") == "other"
    expect seen.text_at("payments.1.recorded.by") == "walt"
  }

  expect from.text_at("payments.1.kind") == "refund" and to.text_at("payments.1.kind") == "payment"
  expect from.text_at("payments.1.note") == "Moved to repair {id_of(overhaul)}"
  expect to.text_at("payments.1.note") == "Moved from repair {id_of(canceled)}"
  expect from.json_at("payments.1.recorded") == to.json_at("payments.1.recorded")
  expect money(@ann, canceled) == Money { paid: 5_000, balance: 0 }
  expect money(@ann, overhaul).paid == 45_000
  expect listed(@walt, "waiting=refund").is_empty()
}

fn People.retry_after_a_crash(self, canceled: Str, overhaul: Str) {
  earlier = (@ann.get(canceled).body, @ann.get(overhaul).body)
  kill()
  start([])
  repeated = @move_under_key(canceled, overhaul)
  expect repeated.status() == 201 and repeated.body == `{"amount_cents":35000}`
  expect outcome(move_credit(@walt, canceled, overhaul)) == "409 no_credit"
  expect (@ann.get(canceled).body, @ann.get(overhaul).body) == earlier
}

fn People.put_it_towards_a_final_bill(self, collected: Str, owing: Str) {
  expect shop.hand_over(@walt, collected).status() == 201
  moved = move_credit(@walt, collected, owing)
  expect moved.status() == 201 and moved.int_at("amount_cents") == 2_000
  expect money(@ann, collected).balance == 0
  expect @ann.get(collected).int_at("handover.balance_cents") == -2_000
  expect money(@ann, owing).balance == 3_000
  expect pay(@walt, owing, 3_000).status() == 201 and shop.hand_over(@walt, owing).status() == 201
}

fn People.make_mistakes(
  self,
  overhaul: Str,
  owing: Str,
  overpaid: Str,
  bos_repair: Str,
  crowded: Str,
) {
  repairs = listed(@walt, "")
  earlier = repairs.map(repair => @walt.get(repair).body)
  expect outcome(move_credit(@walt, overpaid, bos_repair)) == "409 different_owner"
  expect move_credit(@walt, overpaid, overpaid).status() == 400
  expect move_credit(@walt, overpaid, "/repairs/nope").status() == 404
  expect move_credit(@ann, overpaid, crowded).status() == 403
  expect outcome(move_credit(@walt, overhaul, crowded)) == "409 not_closed"
  expect outcome(move_credit(@walt, owing, bos_repair)) == "409 no_credit"
  expect repairs.map(repair => @walt.get(repair).body) == earlier
}

fn People.run_out_of_room(self, overpaid: Str, crowded: Str) {
  for _ in 0..200 { expect pay(@walt, crowded, 1).status() == 201 }
  expect outcome(move_credit(@walt, overpaid, crowded)) == "409 record_full"
  expect @ann.get(overpaid).int_at("payments.size") == 1 and money(@ann, overpaid).balance == -3_000
}

fn People.race_and_then_undo_it(self, overpaid: Str, overhaul: Str) {
  replies = tasks.map_index(20, _ => move_credit(@walt, overpaid, overhaul))
  expect replies.count(it => it.status() == 201 and it.int_at("amount_cents") == 3_000) == 1
  expect replies.count(it => outcome(it) == "409 no_credit") == 19
  expect money(@ann, overhaul).paid == 48_000

  expect shop.void_payment(@walt, overhaul, 3, "Wrong watch").status() == 200
  expect money(@ann, overhaul).paid == 45_000
  expect outcome(shop.void_payment(@walt, overpaid, 2, "Wrong watch")) == "409 already_voided"
  expect listed(@walt, "waiting=refund") == [overpaid] and money(@ann, overpaid).balance == -3_000
}

test "a collector's credits go towards her other watches" with scenarios {
  shop.with_server(() => {
    (walt, ann, bo) = (shop.hire("walt"), shop.sign_up("ann"), shop.sign_up("bo"))
    people = People { walt, ann }

    canceled = closed_repair(walt, ann, bill: 5_000, paid: 40_000, ending: "canceled")
    overhaul = agreed_repair(walt, ann, [("Overhaul", 90_000)])
    people.put_it_towards_an_open_repair(canceled, overhaul)
    people.retry_after_a_crash(canceled, overhaul)

    collected = closed_repair(walt, ann, bill: 8_000, paid: 10_000)
    owing = closed_repair(walt, ann, bill: 12_000, paid: 7_000)
    people.put_it_towards_a_final_bill(collected, owing)

    overpaid = closed_repair(walt, ann, bill: 1_000, paid: 4_000)
    bos_repair = agreed_repair(walt, bo, [("Overhaul", 100_000)])
    crowded = agreed_repair(walt, ann, [("Overhaul", 100_000)])
    people.make_mistakes(overhaul, owing, overpaid, bos_repair, crowded)
    people.run_out_of_room(overpaid, crowded)
    people.race_and_then_undo_it(overpaid, overhaul)
  })
}
