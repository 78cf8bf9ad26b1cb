// Withdrawing consent on the largest repair takes the most memory, and the shop can't keep its
// parts without that much to spare. Filling it takes a few minutes.
import exec
import ../test/support/short_of_memory { Shop, start }
import ../test/support/whole_repair

fn main() {
  var server = start("data", "128M")
  shop = Shop()
  id = whole_repair.largest_open_repair(shop.ann, shop.meg, held: 100)
  kept = shop.keep_while_filling(id, dials: 100, step: 40)
  if kept == 0 { panic("no dial was kept, even while the server had room") }
  _ = exec.stop(server, :kill, 0s)
}
