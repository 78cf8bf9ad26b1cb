// The work that was done, which makes up the bill.
import ./estimate { Cents }
import ./stamp { Stamp }
import ./voiding { Voiding }
import ./words { Label, Note }

// A task that was done or a part that was fitted. One item may be charged in several entries.
pub data Work {
  item: Label,
  charge_cents: Cents,
  note: Note,
  recorded: Stamp,
  voided: Voiding? = none,
}

pub fn Work.billed(self) -> Cents {
  if @voided is none { @charge_cents } else { 0 }
}

// The whole bill, for claims. This doesn't call `billed`, so that one slip can't be in both.
pub spec fn bill(entries: [Work]) -> Int {
  entries.sum(entry => if entry.voided is none { entry.charge_cents } else { 0 })
}

// The same for one item.
pub spec fn bill_for(entries: [Work], item: Str) -> Int {
  entries.sum(entry => if entry.voided is none and entry.item == item {
    entry.charge_cents
  } else {
    0
  })
}

pub const max_entries = 500

pub type WorkLog = List<Work> where it.size <= max_entries
