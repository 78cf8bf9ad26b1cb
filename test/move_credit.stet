// Moves a credit between two repairs that each have room for one more entry. slow/largest_move.stet
// also has as many estimates, charges and parts as they hold.
import ./support/whole_repair

fn main() { whole_repair.run_move(estimates: 5, entries: 50) }
