// Writing estimates, and answering them.
part of repair

const max_estimates = 50

// Returns whether the bill so far would be allowed under this estimate.
pub fn Repair.is_covered_by(self, estimate: Estimate) -> Bool {
  @work.all(entry => entry.voided is not none or estimate.lists(entry.item))
    and @bill() <= estimate.total()
    and estimate.lines.all(line => @billed_for(line.item) <= line.price_cents)
}

// An earlier estimate that's still waiting can no longer be answered.
pub fn Repair.write_estimate(edit self, take lines: Lines, take note: Note, take written: Stamp) {
  // An estimate that covers the bill is never refused, and starts out unanswered.
  claim succeeds == (old @closed is none and old @estimates.size < 50 and covers(old lines, @work))
  claim if succeeds {
    @estimates
      == old @estimates
        + [Estimate { lines: old lines, note: old note, written: old written, answer: none }]
  }

  claim self == Repair { ..old self, estimates: @estimates }

  @check_open()
  if @estimates.size >= max_estimates { fail Refusal.record_full }
  estimate = Estimate { lines, note, written }
  if not @is_covered_by(estimate) { fail Refusal.bill_not_covered }
  @estimates.push(estimate)
}

// The owner names the estimate, so they can't accept a revision that arrived while they were
// reading the one before.
pub fn Repair.answer(edit self, at: Int, decision: Decision, take given: Stamp) {
  // A valid answer is never refused, and is stored as it was given.
  claim succeeds
    == (can_answer(old self, at)
      and (old given).by.id == @owner.id
      and (decision is :declined or covers(old @estimates[at].lines, old @work)))
  claim if succeeds {
    @estimates[at].answer == Answer { decision, given: old given }
  }

  // The owner isn't held to anything else, and a decline leaves the agreement as it was.
  claim @agreed_at == if succeeds and decision is :accepted { some(at) } else { old @agreed_at }
  claim self == Repair { ..old self, estimates: @estimates, agreed_at: @agreed_at }
  claim @estimates.size == old @estimates.size and every other in 0..@estimates.size {
    (succeeds and other == at) or @estimates[other] == (old @estimates)[other]
  }

  @check_open()
  if given.by.id != @owner.id { fail Refusal.not_owner }
  estimate = @estimates.get(at) else fail Refusal.not_found
  if estimate.answer is not none { fail Refusal.already_answered }
  if at != @estimates.size - 1 { fail Refusal.superseded }

  // Work may have gone on under the earlier estimate while this one waited.
  if decision is :accepted and not @is_covered_by(estimate) { fail Refusal.bill_not_covered }
  @estimates[at].answer = Answer { decision, given }
  if decision is :accepted { @agreed_at = at }
}
