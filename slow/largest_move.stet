// Moves a credit between two of the largest repairs. Filling them takes a few minutes.
import ../test/move_credit

fn main() { move_credit.run(estimates: 50, entries: 500) }
