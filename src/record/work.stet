// The work that was done, which makes up the bill.
import ./estimate { Cents }
import ./stamp { Stamp }
import ./voiding { Voiding }
import ./words { Label, Note }

// A task that was done or a part that was fitted. One item may be charged in several entries.
pub data Work {
  item: Label,
  charge_cents: Cents,
  note: Note,
  recorded: Stamp,
  voided: Voiding? = none,
}

pub fn Work.billed(self) -> Cents {
  if @voided is none { @charge_cents } else { 0 }
}

pub const max_entries = 500

pub type WorkLog = List<Work> where it.size <= max_entries
