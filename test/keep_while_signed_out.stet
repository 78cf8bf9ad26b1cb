// Ann is signed out as the server fills up. Once she can't log in, the shop can't keep her dials.
import exec
import ./support/short_of_memory { Shop, start, try_logging_in }

fn main() {
  var server = start("data", "128M")
  shop = Shop(item_bytes: 193)
  repairs = List.filled_by(300, _ => shop.prepare(estimates: 0, dials: 1))
  _ = shop.ann.post("/logout", :empty)
  _ = shop.fill()

  var refusals = 0
  for id in repairs {
    shop.try_small_repairs(50)
    if try_logging_in() != 507 { continue }
    refusals += 1
    status = shop.keep(id, 1)
    if status != 507 or shop.held_dials(id) != 1 {
      panic("Ann couldn't log in, and keeping her dial got {status}")
    }
  }

  if refusals == 0 { panic("the server never got too full for a login") }
  _ = exec.stop(server, :kill, 0s)
}
