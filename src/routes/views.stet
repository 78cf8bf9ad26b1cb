// What clients are sent. The shop and the owner see the same record.
import format
import json { Json }
import ../record/estimate { Line }
import ../record/repair { Outcome, Repair, Status }
import ../record/stamp { Stamp }

pub data StampView is Json { by: Text, at: Moment }

fn of_stamp(stamp: Stamp) -> StampView { StampView { by: stamp.by.name, at: stamp.at } }

pub data Summary is Json {
  id: Text,
  customer: Text,
  watch: Text,
  status: Status,
  opened: StampView,
  bill_cents: Int,
  closed: ClosingView?,
}

pub data ClosingView is Json { outcome: Outcome, note: Text, recorded: StampView }

pub fn summary(id: Str, repair: Repair) -> Summary {
  // The bill that's shown is the one that the repair's claims limit.
  claim result.bill_cents
    == repair.work.sum(entry => if entry.voided is none { entry.charge_cents } else { 0 })

  Summary {
    id,
    customer: repair.owner.name,
    watch: repair.watch,
    status: repair.status(),
    opened: of_stamp(repair.opened),
    bill_cents: repair.bill(),
    closed: repair.closed.map(closing => {
      ClosingView {
        outcome: closing.outcome,
        note: closing.note,
        recorded: of_stamp(closing.recorded),
      }
    }),
  }
}

pub data RepairView is Json {
  summary: format.Flat<Summary>,
  agreed_estimate: Int?,
  estimates: List<EstimateView>,
  work: List<WorkView>,
  parts: List<PartView>,
}

pub fn of_repair(id: Str, repair: Repair) -> RepairView {
  RepairView {
    summary: format.Flat(summary(id, repair)),
    agreed_estimate: repair.agreed_at.map(at => at + 1),
    estimates: List.filled_by(repair.estimates.size, at => of_estimate(repair, at)),
    work: List.filled_by(repair.work.size, at => of_work(repair, at)),
    parts: List.filled_by(repair.parts.size, at => of_part(repair, at)),
  }
}

pub type EstimateStatus = awaiting_answer | accepted | declined | superseded | outdated | lapsed

pub data EstimateView is Json {
  number: Int,
  status: EstimateStatus,
  lines: List<Line>,
  total_cents: Int,
  note: Text,
  written: StampView,
  answered: StampView?,
}

pub fn of_estimate(repair: Repair, at: Int) -> EstimateView {
  // The owner is shown the lines that they'd be accepting, and their true total.
  claim result.number == at + 1 and result.lines == repair.estimates[at].lines
  claim result.total_cents == repair.estimates[at].lines.sum(line => line.price_cents)

  estimate = repair.estimates[at]
  EstimateView {
    number: at + 1,
    status: match estimate.answer?.decision {
      some(:accepted) => :accepted
      some(:declined) => :declined
      none if at < repair.estimates.size - 1 => :superseded
      none if repair.closed is not none => :lapsed
      none if not repair.is_covered_by(estimate) => :outdated
      none => :awaiting_answer
    },
    lines: estimate.lines,
    total_cents: estimate.total(),
    note: estimate.note,
    written: of_stamp(estimate.written),
    answered: estimate.answer.map(answer => of_stamp(answer.given)),
  }
}

pub data WorkView is Json {
  number: Int,
  item: Text,
  charge_cents: Int,
  note: Text,
  recorded: StampView,
  voided: VoidingView?,
}

pub data VoidingView is Json { explanation: Text, recorded: StampView }

pub fn of_work(repair: Repair, at: Int) -> WorkView {
  entry = repair.work[at]
  WorkView {
    number: at + 1,
    item: entry.item,
    charge_cents: entry.charge_cents,
    note: entry.note,
    recorded: of_stamp(entry.recorded),
    voided: entry.voided.map(voiding => {
      VoidingView { explanation: voiding.explanation, recorded: of_stamp(voiding.recorded) }
    }),
  }
}

pub type PartStatus = held | returned | kept | written_off

pub data PartView is Json {
  number: Int,
  description: Text,
  status: PartStatus,
  explanation: Text?,
  removed: StampView,
  consent: ConsentView?,
  settled: StampView?,
}

pub data ConsentView is Json { shop_may_keep: Bool, given: StampView }

pub fn of_part(repair: Repair, at: Int) -> PartView {
  claim if repair.parts[at].settled?.fate is some(:written_off(why)) { result.explanation == why }

  part = repair.parts[at]
  PartView {
    number: at + 1,
    description: part.description,
    status: match part.settled?.fate {
      none => :held
      some(:returned) => :returned
      some(:kept) => :kept
      some(:written_off(_)) => :written_off
    },
    explanation: if part.settled?.fate is some(:written_off(why)) { why } else { none },
    removed: of_stamp(part.removed),
    consent: part.consent.map(consent => {
      ConsentView { shop_may_keep: consent.shop_may_keep, given: of_stamp(consent.given) }
    }),
    settled: part.settled.map(settlement => of_stamp(settlement.recorded)),
  }
}
