// Takes a repair from start to end through the built server, on real sockets and files, with the
// largest request for each route. slow/largest_repair.stet also has as many estimates, charges and
// parts as a repair holds.
import exec
import json
import unix
import web
import ./support/built_server { sign_in, start }
import ./support/largest_requests {
  filled_repair, final_bill, finish, longest_label, longest_note, longest_reason, record_money,
}

// Fills the list of payments, which leaves 1 owing, and sends the watch home.
fn collect(meg: web.Client, id: Str, bill: Int) {
  for number in 1..=200 {
    record_money(meg, id, if number % 2 == 1 { "payment" } else { "refund" }, bill - 1)
  }

  // Each refund is voided before its payment, and the first payment stays.
  reason = longest_reason()
  for number in reverse 2..=200 {
    _ = meg.post("/repairs/{id}/payments/{number}/void", :json(reason))
  }

  handover =
    json.object().put("collected_by", longest_label(0)).put("explanation", longest_note()).finish()
  _ = meg.post("/repairs/{id}/handover", :json(handover))
}

// `entries` is the number of charges, and of removed parts.
pub fn run(estimates: Int, entries: Int) {
  var server = start()
  (ann, meg) = (sign_in("/join", "ann"), sign_in("/login", "meg"))
  id = filled_repair(ann, meg, estimates, entries)
  finish(ann, meg, id, entries)
  bill = final_bill(entries)
  collect(meg, id, bill)
  record = ann.get("/repairs/{id}")
  if record.json().at("bill_cents").int() != bill { panic("the bill is wrong") }
  if record.json().at("handover").at("balance_cents").int() != 1 { panic("the balance is wrong") }

  // The record is really on the disk.
  _ = exec.stop(server, :kill, 0s)
  server = start()
  if ann.get("/repairs/{id}").body != record.body { panic("the record changed") }

  owing = meg.get("/repairs?waiting=payment").json()
  if owing.at("repairs").item(0).at("id").text() != id { panic("the debt isn't listed") }

  // On Windows, :term is a kill.
  stopped = exec.stop(server, :term, 10s)
  if stopped is not :exited(0) and Process.system() is not :windows {
    panic("the server didn't stop cleanly")
  }
}

fn main() { run(estimates: 5, entries: 50) }
