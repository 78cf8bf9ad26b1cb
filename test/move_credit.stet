// Moves a credit between two repairs that each have room for one more entry, and undoes that.
// slow/largest_move.stet also has as many estimates, charges and parts as they hold.
import exec
import json
import web
import ./support/built_server { sign_in, start }
import ./support/largest_requests {
  filled_repair, final_bill, finish, longest_reason, record_money,
}

// Returns the id of a closed repair that has room for just one more payment or refund.
fn prepaid_repair(
  ann: web.Client,
  meg: web.Client,
  estimates: Int,
  entries: Int,
  each_deposit: Int,
) -> Text {
  id = filled_repair(ann, meg, estimates, entries)
  for _ in 0..199 { record_money(meg, id, "payment", each_deposit) }
  finish(ann, meg, id, entries)
  id
}

// `entries` is the number of charges, and of removed parts.
pub fn run(estimates: Int, entries: Int) {
  var server = start()
  (ann, meg) = (sign_in("/join", "ann"), sign_in("/login", "meg"))
  bill = final_bill(entries)
  deposit = bill / 199 + 1
  from = prepaid_repair(ann, meg, estimates, entries, deposit)
  to = prepaid_repair(ann, meg, estimates, entries, 1)
  credit = 199 * deposit - bill
  moved = meg.post("/repairs/{from}/move-credit", :json(json.object().put("to", to).finish()))
  if moved.json().at("amount_cents").int() != credit { panic("the amount is wrong") }

  _ = exec.stop(server, :kill, 0s)
  server = start()
  if ann.get("/repairs/{from}").json().at("paid_cents").int() != bill {
    panic("the refund is lost")
  }

  if ann.get("/repairs/{to}").json().at("paid_cents").int() != 199 + credit {
    panic("the payment is lost")
  }

  reason = longest_reason()
  _ = meg.post("/repairs/{to}/payments/200/void", :json(reason))
  if ann.get("/repairs/{from}").json().at("balance_cents").int() != -credit {
    panic("the refund wasn't voided with its payment")
  }

  _ = exec.stop(server, :kill, 0s)
}

fn main() { run(estimates: 5, entries: 50) }
