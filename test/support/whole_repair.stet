// Takes repairs from start to end through the built server, on real sockets and files, with the
// largest request for each route.
import exec
import json
import unix
import web
import ./bodies { Line, Opened }
import ./built_server { sign_in, start }

const top_price = 10_000_000_000

// The items differ only at the end, which makes them the slowest to compare.
fn longest_label(number: Int) -> Text { "é".repeat(98) + number.zero_pad(4) }

fn longest_note() -> Text { "é".repeat(500) }

fn fill(ann: web.Client, meg: web.Client, id: Str, estimates: Int, entries: Int) {
  lines = List.filled_by(100, at => Line {
    item: longest_label(at),
    kind: "part",
    price_cents: top_price,
  })

  estimate = json.object().put("lines", lines).put("note", longest_note()).finish()
  for number in 1..=estimates {
    _ = meg.post("/repairs/{id}/estimates", :json(estimate))
    _ = ann.post("/repairs/{id}/estimates/{number}/accept", :empty)
  }

  part = json.object().put("description", longest_label(0)).finish()
  for at in 0..entries {
    work = json.object()
      .put("item", longest_label(at % 100))
      .put("charge_cents", top_price / 5)
      .put("note", longest_note())
      .finish()
    _ = meg.post("/repairs/{id}/work", :json(work))
    _ = meg.post("/repairs/{id}/parts", :json(part))
  }
}

fn finish(ann: web.Client, meg: web.Client, id: Str, entries: Int) {
  reason = json.object().put("explanation", longest_note()).finish()
  _ = meg.post("/repairs/{id}/work/1/void", :json(reason))
  consent = web.Request { method: "PUT", body: :json(`{"shop_may_keep":true}`) }
  for number in 1..=entries {
    _ = ann.request("/repairs/{id}/parts/{number}/consent", consent)
  }

  _ = meg.post("/repairs/{id}/parts/1/keep", :empty)
  _ = meg.post("/repairs/{id}/parts/2/return", :empty)
  for number in 3..=entries {
    _ = meg.post("/repairs/{id}/parts/{number}/write-off", :json(reason))
  }

  _ = meg.post("/repairs/{id}/close", :json(`{"outcome":"completed"}`))
}

fn record_money(meg: web.Client, id: Str, kind: Str, cents: Int) {
  payment = json.object()
    .put("kind", kind)
    .put("amount_cents", cents)
    .put("method", "transfer")
    .put("note", longest_note())
    .finish()
  _ = meg.post("/repairs/{id}/payments", :json(payment))
}

// Fills the list of payments, which leaves 1 owing, and sends the watch home.
fn collect(meg: web.Client, id: Str, bill: Int) {
  for number in 1..=200 {
    record_money(meg, id, if number % 2 == 1 { "payment" } else { "refund" }, bill - 1)
  }

  // Each refund is voided before its payment, and the first payment stays.
  reason = json.object().put("explanation", longest_note()).finish()
  for number in reverse 2..=200 {
    _ = meg.post("/repairs/{id}/payments/{number}/void", :json(reason))
  }

  handover =
    json.object().put("collected_by", longest_label(0)).put("explanation", longest_note()).finish()
  _ = meg.post("/repairs/{id}/handover", :json(handover))
}

// `entries` is the number of charges, and of removed parts.
pub fn run(estimates: Int, entries: Int) {
  var server = start()
  (ann, meg) = (sign_in("/join", "ann"), sign_in("/login", "meg"))
  id = meg.post_json<Opened>("/repairs", `{"customer":"ann","watch":"Grand complication"}`).id
  fill(ann, meg, id, estimates, entries)
  finish(ann, meg, id, entries)
  bill = (entries - 1) * top_price / 5
  collect(meg, id, bill)
  record = ann.get("/repairs/{id}")
  if record.json().at("bill_cents").int() != bill { panic("the bill is wrong") }
  if record.json().at("handover").at("balance_cents").int() != 1 { panic("the balance is wrong") }

  // The record is really on the disk.
  _ = exec.stop(server, :kill, 0s)
  server = start()
  if ann.get("/repairs/{id}").body != record.body { panic("the record changed") }

  owing = meg.get("/repairs?waiting=payment").json()
  if owing.at("repairs").item(0).at("id").text() != id { panic("the debt isn't listed") }

  // On Windows, :term is a kill.
  stopped = exec.stop(server, :term, 10s)
  if stopped is not :exited(0) and Process.system() is not :windows {
    panic("the server didn't stop cleanly")
  }
}

// Returns the id of an open repair that's at every limit, but whose first `held` parts the shop
// still holds, and may keep.
pub fn largest_open_repair(ann: web.Client, meg: web.Client, held: Int) -> Text {
  id = meg.post_json<Opened>("/repairs", `{"customer":"ann","watch":"Grand complication"}`).id
  fill(ann, meg, id, estimates: 50, entries: 500)
  reason = json.object().put("explanation", longest_note()).finish()
  consent = web.Request { method: "PUT", body: :json(`{"shop_may_keep":true}`) }
  for number in 1..=500 {
    _ = ann.request("/repairs/{id}/parts/{number}/consent", consent)
    _ = meg.post("/repairs/{id}/work/{number}/void", :json(reason))
    if number > held {
      _ = meg.post("/repairs/{id}/parts/{number}/write-off", :json(reason))
    }
  }

  for number in 1..=200 {
    record_money(meg, id, "payment", 1)
    _ = meg.post("/repairs/{id}/payments/{number}/void", :json(reason))
  }

  id
}

// Returns the id of a closed repair that has room for just one more payment or refund.
fn prepaid_repair(
  ann: web.Client,
  meg: web.Client,
  estimates: Int,
  entries: Int,
  each_deposit: Int,
) -> Text {
  id = meg.post_json<Opened>("/repairs", `{"customer":"ann","watch":"Grand complication"}`).id
  fill(ann, meg, id, estimates, entries)
  for _ in 0..199 { record_money(meg, id, "payment", each_deposit) }
  finish(ann, meg, id, entries)
  id
}

// Moves a credit between two such repairs, and undoes that.
pub fn run_move(estimates: Int, entries: Int) {
  var server = start()
  (ann, meg) = (sign_in("/join", "ann"), sign_in("/login", "meg"))
  bill = (entries - 1) * top_price / 5
  deposit = bill / 199 + 1
  from = prepaid_repair(ann, meg, estimates, entries, deposit)
  to = prepaid_repair(ann, meg, estimates, entries, 1)
  credit = 199 * deposit - bill
  moved = meg.post("/repairs/{from}/move-credit", :json(json.object().put("to", to).finish()))
  if moved.json().at("amount_cents").int() != credit { panic("the amount is wrong") }

  _ = exec.stop(server, :kill, 0s)
  server = start()
  if ann.get("/repairs/{from}").json().at("paid_cents").int() != bill {
    panic("the refund is lost")
  }

  if ann.get("/repairs/{to}").json().at("paid_cents").int() != 199 + credit {
    panic("the payment is lost")
  }

  reason = json.object().put("explanation", longest_note()).finish()
  _ = meg.post("/repairs/{to}/payments/200/void", :json(reason))
  if ann.get("/repairs/{from}").json().at("balance_cents").int() != -credit {
    panic("the refund wasn't voided with its payment")
  }

  _ = exec.stop(server, :kill, 0s)
}
