// However large the server and the repair are, and however full it is, the shop only keeps a part
// when its owner could have logged in and withdrawn. slow/largest_keep.stet has the largest repair.
import exec
import ./support/short_of_memory { Shop, start }

// Returns how many dials were kept.
fn run(data: Setting, memory: Setting, estimates: Int, step: Int) -> Int {
  var server = start(data, memory)
  shop = Shop()
  kept = shop.keep_while_filling(shop.prepare(estimates, dials: 50), 50, step)
  _ = exec.stop(server, :kill, 0s)
  kept
}

fn main() {
  _ = run("tiny", "32M", estimates: 8, step: 20)
  for kept in [
    run("small", "64M", estimates: 1, step: 50),
    run("crowded", "64M", estimates: 50, step: 50),
    run("larger", "128M", estimates: 50, step: 100),
  ] {
    if kept == 0 { panic("no dial was kept, even while the server had room") }
  }
}
