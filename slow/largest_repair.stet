// Fills a repair to every limit, which takes about two minutes.
import ../test/whole_repair

fn main() { whole_repair.run(estimates: 50, entries: 500) }
