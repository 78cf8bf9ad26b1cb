// Moves a credit between two of the largest repairs. Filling them takes a few minutes.
import ../test/support/whole_repair

fn main() { whole_repair.run_move(estimates: 50, entries: 500) }
