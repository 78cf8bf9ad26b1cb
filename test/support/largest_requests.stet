// Steps that fill a repair on the built server, with the largest request for each route.
import json
import web
import ./bodies { Line, Opened }

const top_price = 10_000_000_000

// The items differ only at the end, which makes them the slowest to compare.
pub fn longest_label(number: Int) -> Text { "é".repeat(98) + number.zero_pad(4) }

pub fn longest_note() -> Text { "é".repeat(500) }

pub fn longest_reason() -> Text { json.object().put("explanation", longest_note()).finish() }

// Returns the id of a new repair of Ann's. `entries` is the number of charges, and of removed
// parts.
pub fn filled_repair(ann: web.Client, meg: web.Client, estimates: Int, entries: Int) -> Text {
  id = meg.post_json<Opened>("/repairs", bodies.new_repair("ann", watch: "Grand complication")).id
  lines = List.filled_by(100, at => Line {
    item: longest_label(at),
    kind: "part",
    price_cents: top_price,
  })

  estimate = json.object().put("lines", lines).put("note", longest_note()).finish()
  for number in 1..=estimates {
    _ = meg.post("/repairs/{id}/estimates", :json(estimate))
    _ = ann.post("/repairs/{id}/estimates/{number}/accept", :empty)
  }

  part = json.object().put("description", longest_label(0)).finish()
  for at in 0..entries {
    work = json.object()
      .put("item", longest_label(at % 100))
      .put("charge_cents", top_price / 5)
      .put("note", longest_note())
      .finish()
    _ = meg.post("/repairs/{id}/work", :json(work))
    _ = meg.post("/repairs/{id}/parts", :json(part))
  }

  id
}

pub fn consent(ann: web.Client, id: Str, number: Int) {
  body = bodies.consent(may_keep: true)
  _ = ann.request("/repairs/{id}/parts/{number}/consent", web.Request {
    method: "PUT",
    body: :json(body),
  })
}

// The bill that `finish` leaves.
pub fn final_bill(entries: Int) -> Int { (entries - 1) * top_price / 5 }

// Voids the first charge, accounts for every part and closes the repair.
pub fn finish(ann: web.Client, meg: web.Client, id: Str, entries: Int) {
  reason = longest_reason()
  _ = meg.post("/repairs/{id}/work/1/void", :json(reason))
  for number in 1..=entries { consent(ann, id, number) }

  _ = meg.post("/repairs/{id}/parts/1/keep", :empty)
  _ = meg.post("/repairs/{id}/parts/2/return", :empty)
  for number in 3..=entries {
    _ = meg.post("/repairs/{id}/parts/{number}/write-off", :json(reason))
  }

  _ = meg.post("/repairs/{id}/close", :json(`{"outcome":"completed"}`))
}

pub fn record_money(meg: web.Client, id: Str, kind: Str, cents: Int) {
  payment = json.object()
    .put("kind", kind)
    .put("amount_cents", cents)
    .put("method", "transfer")
    .put("note", longest_note())
    .finish()
  _ = meg.post("/repairs/{id}/payments", :json(payment))
}
