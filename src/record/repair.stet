// The record of one watch's repair. Only the methods here can change it.
import server/store
import ./estimate { Estimate, Lines }
import ./refusal { Refusal }
import ./stamp { Person, Stamp }
import ./words { Label, Note }

const max_estimates = 50

pub type Repair {
  pub readonly owner: Person,
  pub readonly watch: Label,
  pub readonly opened: Stamp,
  pub readonly estimates: List<Estimate> = [],  // oldest first
}

pub Repair is store.Row
pub Repair is Equal

pub fn Repair.new(take owner: Person, take watch: Label, take opened: Stamp) -> Repair {
  Repair { owner, watch, opened }
}

pub fn Repair.write_estimate(edit self, take lines: Lines, take note: Note, take written: Stamp) {
  if @estimates.size >= max_estimates { fail Refusal.record_full }
  @estimates.push(Estimate { lines, note, written })
}
