// Fills a repair to every limit, which takes about a minute.
import ../test/support/whole_repair

fn main() { whole_repair.run(estimates: 50, entries: 500) }
