// Withdrawing consent on the largest repair takes the most memory, and the shop can't keep its
// parts without that much to spare. Filling it takes a few minutes.
import exec
import web
import ../test/support/largest_requests { consent, filled_repair, longest_reason, record_money }
import ../test/support/short_of_memory { Shop, start }

// Returns the id of an open repair that's at every limit, but whose first `held` parts the shop
// still holds, and may keep.
fn largest_open_repair(ann: web.Client, meg: web.Client, held: Int) -> Text {
  id = filled_repair(ann, meg, estimates: 50, entries: 500)
  reason = longest_reason()
  for number in 1..=500 {
    consent(ann, id, number)
    _ = meg.post("/repairs/{id}/work/{number}/void", :json(reason))
    if number > held {
      _ = meg.post("/repairs/{id}/parts/{number}/write-off", :json(reason))
    }
  }

  for number in 1..=200 {
    record_money(meg, id, "payment", 1)
    _ = meg.post("/repairs/{id}/payments/{number}/void", :json(reason))
  }

  id
}

fn main() {
  var server = start("data", "128M")
  shop = Shop()
  id = largest_open_repair(shop.ann, shop.meg, held: 100)
  kept = shop.keep_while_filling(id, dials: 100, step: 40)
  if kept == 0 { panic("no dial was kept, even while the server had room") }
  _ = exec.stop(server, :kill, 0s)
}
