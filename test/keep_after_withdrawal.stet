// Ann withdraws her consent for each dial as the server fills up. Whether or not there's room for
// that, the shop keeps none of them.
import exec
import ./support/short_of_memory { Shop, start }

fn run(data: Setting, estimates: Int, repairs_for_each_dial: Int) {
  var server = start(data, "128M")
  shop = Shop()
  id = shop.prepare(estimates, dials: 300)
  _ = shop.fill()
  for number in 1..=300 {
    shop.try_small_repairs(repairs_for_each_dial)
    status = shop.consent(id, number, false)
    if shop.keep(id, number) == 200 {
      panic("Ann's withdrawal got {status}, and her dial was kept")
    }
  }

  _ = exec.stop(server, :kill, 0s)
  server = start(data, "128M")
  if shop.held_dials(id) != 300 { panic("a dial is no longer held") }
  _ = exec.stop(server, :kill, 0s)
}

fn main() {
  run("first", estimates: 8, repairs_for_each_dial: 15)
  run("second", estimates: 4, repairs_for_each_dial: 50)
}
