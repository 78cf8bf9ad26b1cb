// A repair of the largest requests. slow/largest_repair.stet also has as many as a repair holds.
import ./support/whole_repair

fn main() { whole_repair.run(estimates: 5, entries: 50) }
