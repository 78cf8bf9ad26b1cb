// A repair of the largest requests. slow/largest_repair.stet also has as many estimates, charges
// and parts as a repair holds.
import ./support/whole_repair

fn main() { whole_repair.run(estimates: 5, entries: 50) }
