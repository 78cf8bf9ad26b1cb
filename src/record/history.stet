// Compares a repair before and after a change, for the store's rules. These don't call the methods
// that make the changes, so that one slip can't be in both.
import ./repair { Repair }
import ./work { Work }

// Returns whether everything that was on the record still is.
pub fn is_kept(was: Repair, now: Repair) -> Bool {
  if was.closed is not none { return now == was }

  now.owner == was.owner
    and now.watch == was.watch
    and now.opened == was.opened
    and keeps_estimates(was, now)
    and keeps_work(was, now)
    and keeps_parts(was, now)
}

fn keeps_estimates(was: Repair, now: Repair) -> Bool {
  was.estimates.size <= now.estimates.size and every at in 0..was.estimates.size {
    now.estimates[at].lines == was.estimates[at].lines
      and now.estimates[at].note == was.estimates[at].note
      and now.estimates[at].written == was.estimates[at].written
      and (was.estimates[at].answer is none or now.estimates[at].answer == was.estimates[at].answer)
  }
}

fn keeps_work(was: Repair, now: Repair) -> Bool {
  was.work.size <= now.work.size and every at in 0..was.work.size {
    now.work[at] == was.work[at] or (Work { ..now.work[at], voided: none }) == was.work[at]
  }
}

fn keeps_parts(was: Repair, now: Repair) -> Bool {
  was.parts.size <= now.parts.size and every at in 0..was.parts.size {
    now.parts[at].description == was.parts[at].description
      and now.parts[at].removed == was.parts[at].removed
      and (was.parts[at].settled is none or now.parts[at] == was.parts[at])
  }
}

// Returns whether nothing was decided that's the owner's to decide.
pub fn has_same_decisions(was: Repair, now: Repair) -> Bool {
  (every at in 0..now.estimates.size { now.estimates[at].answer == was.estimates.get(at)?.answer })
    and every at in 0..now.parts.size { now.parts[at].consent == was.parts.get(at)?.consent }
}

// Returns whether nothing was recorded that's the shop's to record.
pub fn has_same_entries(was: Repair, now: Repair) -> Bool {
  now.closed == was.closed
    and now.estimates.size == was.estimates.size
    and now.work == was.work
    and now.parts.size == was.parts.size
    and every at in 0..was.parts.size { now.parts[at].settled == was.parts[at].settled }
}
