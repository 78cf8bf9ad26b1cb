// Tests on data that earlier releases wrote. Each folder has a release's own files, less the zeros
// at the journal's end. The first also has the reply that it gave for its only repair.
import json
import server/scenarios { kill, start }
import ./main
import ./shop { Money, listed }

const journal_0: [u8] = embed "../test/data_before_payments/state.0"
const journal_1: [u8] = embed "../test/data_before_payments/state.1"
const journal_end: [u8] = embed "../test/data_before_payments/state.end"
const old_reply: [u8] = embed "../test/data_before_payments/repair.json"

test "a repair that was closed before there were payments starts unpaid, and can go home"
    with scenarios {
  files: List<(Str, [u8])> = [
    ("data/state.0", journal_0),
    ("data/state.1", journal_1),
    ("data/state.end", journal_end),
  ]
  scenarios.run(main.main, settings: ["DATA_THERE=1"], files: files, () => {
    // A scene hashes passwords its own way, so the old accounts can't log in here.
    nora = shop.start_as("nora")
    repair = "/repairs/{json.parse(old_reply).at("id").text()}"
    as_it_was = nora.get(repair).body
      .replace(`,"paid_cents":0,"balance_cents":45000`, "")
      .replace(`,"payments":[]`, "")
    expect as_it_was.bytes == old_reply.trim()
    expect shop.money(nora, repair) == Money { paid: 0, balance: 45_000 }
    expect nora.get(repair).int_at("payments.size") == 0
    for query in ["waiting=collection", "waiting=payment"] {
      expect listed(nora, query) == [repair]
    }

    expect listed(nora, "customer=ann") == [repair]

    expect shop.pay(nora, repair, 45_000).status() == 201
    expect shop.hand_over(nora, repair).status() == 201
    kill()
    start([])
    for query in ["waiting=collection", "waiting=payment"] { expect listed(nora, query).is_empty() }
    expect nora.get(repair).int_at("handover.balance_cents") == 0
  })
}

const old_move_0: [u8] = embed "../test/data_with_an_old_move/state.0"
const old_move_1: [u8] = embed "../test/data_with_an_old_move/state.1"
const old_move_end: [u8] = embed "../test/data_with_an_old_move/state.end"

test "the entries of a move from before they were linked are still voided alone" with scenarios {
  files: List<(Str, [u8])> = [
    ("data/state.0", old_move_0),
    ("data/state.1", old_move_1),
    ("data/state.end", old_move_end),
  ]
  scenarios.run(main.main, settings: ["DATA_THERE=1"], files: files, () => {
    nora = shop.start_as("nora")
    (from, to) = (copy listed(nora, "status=closed")[0], copy listed(nora, "status=open")[0])
    expect shop.void_payment(nora, to, 1).status() == 200
    expect (shop.money(nora, from).paid, shop.money(nora, to).paid) == (5_000, 0)
    expect shop.void_payment(nora, from, 2).status() == 200

    // A new move of that credit is undone whole.
    expect shop.move_credit(nora, from, to).int_at("amount_cents") == 35_000
    expect shop.void_payment(nora, to, 2).status() == 200
    expect (shop.money(nora, from).paid, shop.money(nora, to).paid) == (40_000, 0)
  })
}
