// The record of one watch's repair. Only the methods here can change it.
import server/store
import ./estimate { Answer, Decision, Estimate, Lines }
import ./refusal { Refusal }
import ./stamp { Person, Stamp }
import ./words { Label, Note }

const max_estimates = 50

pub type Repair {
  pub readonly owner: Person,
  pub readonly watch: Label,
  pub readonly opened: Stamp,
  pub readonly estimates: List<Estimate> = [],  // oldest first
}
  // Nobody but the owner has answered an estimate.
  claim every estimate in @estimates {
    if estimate.answer is some(answer) { answer.given.by.id == @owner.id }
  }

pub Repair is store.Row
pub Repair is Equal

pub fn Repair.new(take owner: Person, take watch: Label, take opened: Stamp) -> Repair {
  Repair { owner, watch, opened }
}

// Returns the position of the latest accepted estimate.
pub fn Repair.agreed_at(self) -> Int? {
  @estimates.find_last_where(estimate => estimate.is_accepted())
}

// An earlier estimate that's still waiting can no longer be answered.
pub fn Repair.write_estimate(edit self, take lines: Lines, take note: Note, take written: Stamp) {
  if @estimates.size >= max_estimates { fail Refusal.record_full }
  @estimates.push(Estimate { lines, note, written })
}

// The owner names the estimate, so they can't accept a revision that arrived while they were
// reading the one before.
pub fn Repair.answer(edit self, at: Int, decision: Decision, take given: Stamp) {
  if given.by.id != @owner.id { fail Refusal.not_owner }
  estimate = @estimates.get(at) else fail Refusal.not_found
  if estimate.answer is not none { fail Refusal.already_answered }
  if at != @estimates.size - 1 { fail Refusal.superseded }
  @estimates[at].answer = Answer { decision, given }
}
