// Compares a repair before and after a change, for the store's rules. These don't call the methods
// that make the changes, so that one slip can't be in both.
import ./payment { Payment }
import ./repair { Repair }
import ./stamp { Stamp }
import ./work { Work }

// Returns whether everything that was on the record still is.
pub fn rewrites_nothing(was: Repair, now: Repair) -> Bool {
  now.owner == was.owner
    and now.watch == was.watch
    and now.opened == was.opened
    and preserves_estimates(was, now)
    and preserves_work(was, now)
    and preserves_parts(was, now)
    and preserves_payments(was, now)
    and (was.closed is none or now.closed == was.closed)
    and (was.handover is none or now.handover == was.handover)
}

fn preserves_estimates(was: Repair, now: Repair) -> Bool {
  was.estimates.size <= now.estimates.size and every at in 0..was.estimates.size {
    now.estimates[at].lines == was.estimates[at].lines
      and now.estimates[at].note == was.estimates[at].note
      and now.estimates[at].written == was.estimates[at].written
      and (was.estimates[at].answer is none or now.estimates[at].answer == was.estimates[at].answer)
  }
}

fn preserves_work(was: Repair, now: Repair) -> Bool {
  was.work.size <= now.work.size and every at in 0..was.work.size {
    now.work[at] == was.work[at] or (Work { ..now.work[at], voided: none }) == was.work[at]
  }
}

fn preserves_parts(was: Repair, now: Repair) -> Bool {
  was.parts.size <= now.parts.size and every at in 0..was.parts.size {
    now.parts[at].description == was.parts[at].description
      and now.parts[at].removed == was.parts[at].removed
      and (was.parts[at].settled is none or now.parts[at] == was.parts[at])
  }
}

fn preserves_payments(was: Repair, now: Repair) -> Bool {
  was.payments.size <= now.payments.size and every at in 0..was.payments.size {
    now.payments[at] == was.payments[at]
      or (Payment { ..now.payments[at], voided: none }) == was.payments[at]
  }
}

// Returns whether the repair was open, or this is one of the few changes that a closed one allows:
// money, the handover, or a manager's voiding of charges, which never raises the bill.
pub fn respects_closing(was: Repair, now: Repair, is_by_manager: Bool) -> Bool {
  if was.closed is none { return true }

  // A new field won't compile until it's listed here. The first four are never rewritten anyway.
  Repair {
    owner: _,
    watch: _,
    opened: _,
    closed: _,
    estimates,
    agreed_at,
    work,
    parts,
    payments: _,
    handover: _,
  } = now

  estimates == was.estimates
    and agreed_at == was.agreed_at
    and parts == was.parts
    and work.size == was.work.size
    and (work == was.work or (is_by_manager and bill_of(now) <= bill_of(was)))
}

// Returns whether what's been paid is within its limit, or there's no new payment. Other changes
// may leave the owner overpaid.
pub fn takes_no_overpayment(was: Repair, now: Repair) -> Bool {
  limit = match (now.closed, now.agreed_at) {
    (some(_), _) => bill_of(now)
    (none, some(at)) => now.estimates[at].lines.sum(line => line.price_cents)
    (none, none) => 0
  }

  (every at in was.payments.size..now.payments.size { now.payments[at].kind is :refund })
    or paid_on(now) <= limit
}

// Returns whether there's a new entry of this kind among the payments.
pub fn adds_money(was: Repair, now: Repair, kind: payment.Kind) -> Bool {
  any at in was.payments.size..now.payments.size { now.payments[at].kind == kind }
}

// Returns whether any new handover has the true balance, and leaves nothing owing unless a manager
// explains it.
pub fn hands_over_fairly(was: Repair, now: Repair, is_by_manager: Bool) -> Bool {
  (none, some(handover)) = (was.handover, now.handover) else return true
  owed = bill_of(now) - paid_on(now)
  handover.balance_cents == owed
    and (owed <= 0 or (is_by_manager and handover.explanation is not none))
}

fn bill_of(repair: Repair) -> Int {
  repair.work.sum(entry => if entry.voided is none { entry.charge_cents } else { 0 })
}

fn paid_on(repair: Repair) -> Int {
  repair.payments.sum(entry => {
    if entry.voided is not none {
      0
    } else if entry.kind is :refund {
      -entry.amount_cents
    } else {
      entry.amount_cents
    }
  })
}

// Returns whether nothing was decided that's the owner's to decide.
pub fn has_same_decisions(was: Repair, now: Repair) -> Bool {
  (every at in 0..now.estimates.size { now.estimates[at].answer == was.estimates.get(at)?.answer })
    and every at in 0..now.parts.size { now.parts[at].consent == was.parts.get(at)?.consent }
}

// Returns whether nothing was recorded that's the shop's to record.
pub fn has_same_entries(was: Repair, now: Repair) -> Bool {
  now.closed == was.closed
    and now.estimates.size == was.estimates.size
    and now.work == was.work
    and now.payments == was.payments
    and now.handover == was.handover
    and now.parts.size == was.parts.size
    and every at in 0..was.parts.size { now.parts[at].settled == was.parts[at].settled }
}

// Returns whether everything that's new on the record has this stamp. A consent can be replaced by
// a later one, but not just taken off.
pub fn is_stamped(was: Repair, now: Repair, stamp: Stamp) -> Bool {
  stamps_estimates(was, now, stamp)
    and stamps_work(was, now, stamp)
    and stamps_parts(was, now, stamp)
    and stamps_payments(was, now, stamp)
    and (now.closed == was.closed or now.closed?.recorded == stamp)
    and (now.handover == was.handover or now.handover?.recorded == stamp)
}

fn stamps_estimates(was: Repair, now: Repair, stamp: Stamp) -> Bool {
  every at, estimate in now.estimates {
    (at < was.estimates.size or estimate.written == stamp)
      and (estimate.answer == was.estimates.get(at)?.answer or estimate.answer?.given == stamp)
  }
}

fn stamps_work(was: Repair, now: Repair, stamp: Stamp) -> Bool {
  every at, entry in now.work {
    (at < was.work.size or entry.recorded == stamp)
      and (entry.voided == was.work.get(at)?.voided or entry.voided?.recorded == stamp)
  }
}

fn stamps_parts(was: Repair, now: Repair, stamp: Stamp) -> Bool {
  every at, part in now.parts {
    (at < was.parts.size or part.removed == stamp)
      and (part.consent == was.parts.get(at)?.consent or part.consent?.given == stamp)
      and (part.settled == was.parts.get(at)?.settled or part.settled?.recorded == stamp)
  }
}

fn stamps_payments(was: Repair, now: Repair, stamp: Stamp) -> Bool {
  every at, entry in now.payments {
    (at < was.payments.size or entry.recorded == stamp)
      and (entry.voided == was.payments.get(at)?.voided or entry.voided?.recorded == stamp)
  }
}
