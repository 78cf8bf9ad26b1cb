// Tests on data that the last release without payments wrote. Its folder has that release's own
// files, less the zeros at the journal's end, and the reply that it gave for its only repair.
import json
import server/scenarios { kill, start }
import ./main
import ./shop { listed }

const journal_0: [u8] = embed "../test/data_before_payments/state.0"
const journal_1: [u8] = embed "../test/data_before_payments/state.1"
const journal_end: [u8] = embed "../test/data_before_payments/state.end"
const old_reply: [u8] = embed "../test/data_before_payments/repair.json"

test "a repair that was closed before there were payments starts unpaid, and can go home"
    with scenarios {
  files: List<(Str, [u8])> = [
    ("data/state.0", journal_0),
    ("data/state.1", journal_1),
    ("data/state.end", journal_end),
  ]
  scenarios.run(main.main, settings: ["DATA_THERE=1"], files: files, () => {
    // A scene hashes passwords its own way, so the old accounts can't log in here.
    nora = shop.start_as("nora")
    repair = "/repairs/{json.parse(old_reply).at("id").text()}"
    as_it_was = nora.get(repair).body
      .replace(`,"paid_cents":0,"balance_cents":45000`, "")
      .replace(`,"payments":[]`, "")
    expect as_it_was.bytes == old_reply.trim()
    expect shop.money(nora, repair) == (0, 45_000) and nora.get(repair).int_at("payments.size") == 0
    for query in ["waiting=collection", "waiting=payment"] {
      expect listed(nora, query) == [repair]
    }

    expect listed(nora, "customer=ann") == [repair]

    expect shop.pay(nora, repair, 45_000).status() == 201
    expect shop.hand_over(nora, repair).status() == 201
    kill()
    start([])
    for query in ["waiting=collection", "waiting=payment"] { expect listed(nora, query).is_empty() }
    expect nora.get(repair).int_at("handover.balance_cents") == 0
  })
}
