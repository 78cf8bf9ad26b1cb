// An itemized offer. A revision is a whole new estimate, and not a list of extras.
import json { Json }
import ./stamp { Stamp }
import ./words { Label, Note }

pub type Cents = Int where 0 <= it <= 10_000_000_000

pub type Kind = task | part

// A line is known by its item's exact words, in every revision. With an id instead, a revision
// could reword a line, and so change what the work on the bill was for.
pub data Line is Json { item: Label, kind: Kind, price_cents: Cents }

pub type Lines = List<Line>
  where 1 <= it.size <= 100, "must have 1 to 100 lines",
    has_distinct_items(it), "can't list an item twice"

fn has_distinct_items(lines: [Line]) -> Bool {
  lines.all(line => lines.count(other => other.item == line.item) == 1)
}

pub type Decision = accepted | declined
pub data Answer { decision: Decision, given: Stamp }

pub data Estimate { lines: Lines, note: Note, written: Stamp, answer: Answer? = none }

pub fn Estimate.total(self) -> Int { @lines.sum(line => line.price_cents) }

pub fn Estimate.lists(self, item: Str) -> Bool { @lines.any(line => line.item == item) }
