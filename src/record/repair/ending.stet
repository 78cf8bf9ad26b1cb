// Closing a repair, and handing its watch over.
part of repair

pub fn Repair.close(edit self, take closing: Closing) {
  // Nothing else, such as an estimate that nobody answers, can hold a repair open.
  claim succeeds == (old @closed is none and every part in old @parts { part.settled is not none })
  claim if succeeds { @closed == old closing }
  claim self == Repair { ..old self, closed: @closed }

  @check_open()
  if @parts.any(part => part.settled is none) { fail Refusal.parts_outstanding }
  @closed = closing
}

// What's left to do at the counter. A closed repair may be waiting for two of these at once.
pub type Waiting = collection | payment | refund

pub fn Repair.is_waiting_for(self, waiting: Waiting) -> Bool {
  @closed is not none and match waiting {
    :collection => @handover is none
    :payment => @balance() > 0
    :refund => @balance() < 0
  }
}

pub fn Repair.hand_over(
  edit self,
  take collected_by: Label,
  take explanation: Explanation?,
  is_by_manager: Bool,
  take recorded: Stamp,
) {
  // Nothing else, such as a refund that's due, can keep a watch from its owner.
  claim succeeds
    == (old @closed is not none
      and old @handover is none
      and (owed(old self) <= 0 or (is_by_manager and old explanation is not none)))
  claim if succeeds {
    @handover is some(handover)
      and handover.collected_by == old collected_by
      and handover.explanation == old explanation
      and handover.balance_cents == owed(old self)
      and handover.recorded == old recorded
  }

  claim self == Repair { ..old self, handover: @handover }

  if @closed is none { fail Refusal.not_closed }
  if @handover is not none { fail Refusal.already_handed_over }
  balance_cents = @balance()
  is_excused = is_by_manager and explanation is not none
  if balance_cents > 0 and not is_excused { fail Refusal.balance_due }
  @handover = Handover { collected_by, explanation, balance_cents, recorded }
}
