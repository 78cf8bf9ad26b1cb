// What clients are sent. The shop and the owner see the same record.
import format
import json { Json }
import ../record/closing { Outcome }
import ../record/estimate { Line }
import ../record/handover { Handover }
import ../record/payment { Method }
import ../record/repair { Repair, Status, can_answer, covers }
import ../record/stamp { Stamp }
import ../record/voiding { Voiding }
import ../record/work

pub data StampView is Json { by: Text, at: Moment }

fn of_stamp(stamp: Stamp) -> StampView { StampView { by: stamp.by.name, at: stamp.at } }

// The view has the stamp's name and time, and is missing only if the stamp is.
spec fn shows(view: StampView?, stamp: Stamp?) -> Bool {
  view?.by == stamp?.by.name and view?.at == stamp?.at
}

pub data Summary is Json {
  id: Text,
  customer: Text,
  watch: Text,
  status: Status,
  opened: StampView,
  bill_cents: Int,
  paid_cents: Int,
  balance_cents: Int,
  closed: ClosingView?,
  handover: HandoverView?,
}

pub data ClosingView is Json { outcome: Outcome, note: Text, recorded: StampView }

pub fn summary(id: Str, repair: Repair) -> Summary {
  // The bill that's shown is the one that the repair's claims limit.
  claim result.bill_cents == work.bill(repair.work)
  claim result.paid_cents == payment.net(repair.payments)
    and result.balance_cents == result.bill_cents - result.paid_cents
  claim result.id == id and result.customer == repair.owner.name and result.watch == repair.watch
  claim shows(result.opened, repair.opened)

  // It's shown as closed exactly when it is, and with how it ended.
  claim (result.status is :closed) == (repair.closed is not none)
  claim result.closed?.outcome == repair.closed?.outcome
    and result.closed?.note == repair.closed?.note
    and shows(result.closed?.recorded, repair.closed?.recorded)

  // The watch is shown as gone exactly when it is.
  claim if repair.handover is some(handover) {
    result.handover == of_handover(handover)
  } else {
    result.handover is none
  }

  Summary {
    id,
    customer: repair.owner.name,
    watch: repair.watch,
    status: repair.status(),
    opened: of_stamp(repair.opened),
    bill_cents: repair.bill(),
    paid_cents: repair.paid(),
    balance_cents: repair.balance(),
    closed: repair.closed.map(closing => {
      ClosingView {
        outcome: closing.outcome,
        note: closing.note,
        recorded: of_stamp(closing.recorded),
      }
    }),
    handover: repair.handover.map(of_handover),
  }
}

pub data HandoverView is Json {
  collected_by: Text,
  explanation: Text?,
  balance_cents: Int,
  recorded: StampView,
}

pub fn of_handover(handover: Handover) -> HandoverView {
  claim result.collected_by == handover.collected_by
    and result.explanation == handover.explanation
    and result.balance_cents == handover.balance_cents
    and shows(result.recorded, handover.recorded)

  HandoverView {
    collected_by: handover.collected_by,
    explanation: handover.explanation,
    balance_cents: handover.balance_cents,
    recorded: of_stamp(handover.recorded),
  }
}

pub data RepairView is Json {
  summary: format.Flat<Summary>,
  agreed_estimate: Int?,
  estimates: List<EstimateView>,
  work: List<WorkView>,
  parts: List<PartView>,
  payments: List<PaymentView>,
}

pub fn of_repair(id: Str, repair: Repair) -> RepairView {
  // The agreed estimate is the last one that's shown as accepted, if any is.
  claim if result.agreed_estimate is some(number) {
    1 <= number <= result.estimates.size and result.estimates[number - 1].status is :accepted
  }

  claim every shown in result.estimates {
    if shown.status is :accepted {
      result.agreed_estimate is some(number) and shown.number <= number
    }
  }

  // Every entry is shown, in order, as the functions below show it.
  claim result.summary.value == summary(id, repair)
  claim result.estimates.size == repair.estimates.size
    and every at, shown in result.estimates { shown == of_estimate(repair, at) }
  claim result.work.size == repair.work.size
    and every at, shown in result.work { shown == of_work(repair, at) }
  claim result.parts.size == repair.parts.size
    and every at, shown in result.parts { shown == of_part(repair, at) }
  claim result.payments.size == repair.payments.size
    and every at, shown in result.payments { shown == of_payment(repair, at) }

  RepairView {
    summary: format.Flat(summary(id, repair)),
    agreed_estimate: repair.agreed_at.map(at => at + 1),
    estimates: List.filled_by(repair.estimates.size, at => of_estimate(repair, at)),
    work: List.filled_by(repair.work.size, at => of_work(repair, at)),
    parts: List.filled_by(repair.parts.size, at => of_part(repair, at)),
    payments: List.filled_by(repair.payments.size, at => of_payment(repair, at)),
  }
}

pub type EstimateStatus = awaiting_answer | accepted | declined | superseded | outdated | lapsed

pub data EstimateView is Json {
  number: Int,
  status: EstimateStatus,
  lines: List<Line>,
  total_cents: Int,
  note: Text,
  written: StampView,
  answered: StampView?,
}

pub fn of_estimate(repair: Repair, at: Int) -> EstimateView {
  // The owner is shown the lines that they'd be accepting, and their true total.
  claim result.number == at + 1 and result.lines == repair.estimates[at].lines
  claim result.total_cents == repair.estimates[at].lines.sum(line => line.price_cents)
  claim result.note == repair.estimates[at].note
    and shows(result.written, repair.estimates[at].written)

  // Their answer is shown as they gave it, and none is shown that they didn't give.
  claim (result.status is :accepted) == (repair.estimates[at].answer?.decision == :accepted)
  claim (result.status is :declined) == (repair.estimates[at].answer?.decision == :declined)
  claim shows(result.answered, repair.estimates[at].answer?.given)

  // It awaits an answer exactly when `Repair.answer` would take a yes, and is outdated when that
  // would only take a no.
  claim (result.status is :awaiting_answer)
    == (can_answer(repair, at) and covers(repair.estimates[at].lines, repair.work))
  claim (result.status is :outdated)
    == (can_answer(repair, at) and not covers(repair.estimates[at].lines, repair.work))
  claim (result.status is :superseded)
    == (repair.estimates[at].answer is none and at < repair.estimates.size - 1)

  estimate = repair.estimates[at]
  EstimateView {
    number: at + 1,
    status: match estimate.answer?.decision {
      some(:accepted) => :accepted
      some(:declined) => :declined
      none if at < repair.estimates.size - 1 => :superseded
      none if repair.closed is not none => :lapsed
      none if not repair.is_covered_by(estimate) => :outdated
      none => :awaiting_answer
    },
    lines: estimate.lines,
    total_cents: estimate.total(),
    note: estimate.note,
    written: of_stamp(estimate.written),
    answered: estimate.answer.map(answer => of_stamp(answer.given)),
  }
}

pub data WorkView is Json {
  number: Int,
  item: Text,
  charge_cents: Int,
  note: Text,
  recorded: StampView,
  voided: VoidingView?,
}

pub data VoidingView is Json { explanation: Text, recorded: StampView }

fn of_voiding(voiding: Voiding) -> VoidingView {
  VoidingView { explanation: voiding.explanation, recorded: of_stamp(voiding.recorded) }
}

pub fn of_work(repair: Repair, at: Int) -> WorkView {
  claim result.number == at + 1
    and result.item == repair.work[at].item
    and result.charge_cents == repair.work[at].charge_cents
    and result.note == repair.work[at].note
    and shows(result.recorded, repair.work[at].recorded)

  // A charge is shown as voided exactly when it's off the bill.
  claim result.voided?.explanation == repair.work[at].voided?.explanation
    and shows(result.voided?.recorded, repair.work[at].voided?.recorded)

  entry = repair.work[at]
  WorkView {
    number: at + 1,
    item: entry.item,
    charge_cents: entry.charge_cents,
    note: entry.note,
    recorded: of_stamp(entry.recorded),
    voided: entry.voided.map(of_voiding),
  }
}

pub type PartStatus = held | returned | kept | written_off

pub data PartView is Json {
  number: Int,
  description: Text,
  status: PartStatus,
  explanation: Text?,
  removed: StampView,
  consent: ConsentView?,
  settled: StampView?,
}

pub data ConsentView is Json { shop_may_keep: Bool, given: StampView }

pub fn of_part(repair: Repair, at: Int) -> PartView {
  claim result.number == at + 1
    and result.description == repair.parts[at].description
    and shows(result.removed, repair.parts[at].removed)

  // The owner is told where the part went, and why if it was written off.
  claim if repair.parts[at].settled?.fate is some(:written_off(why)) {
    result.status is :written_off and result.explanation == why
  } else {
    result.explanation is none
  }

  claim (result.status is :held) == (repair.parts[at].settled is none)
  claim (result.status is :returned) == (repair.parts[at].settled?.fate == :returned)
  claim (result.status is :kept) == (repair.parts[at].settled?.fate == :kept)
  claim shows(result.settled, repair.parts[at].settled?.recorded)

  // Their latest word on it is shown, and none that they didn't give.
  claim result.consent?.shop_may_keep == repair.parts[at].consent?.shop_may_keep
    and shows(result.consent?.given, repair.parts[at].consent?.given)

  part = repair.parts[at]
  PartView {
    number: at + 1,
    description: part.description,
    status: match part.settled?.fate {
      none => :held
      some(:returned) => :returned
      some(:kept) => :kept
      some(:written_off(_)) => :written_off
    },
    explanation: if part.settled?.fate is some(:written_off(why)) { why } else { none },
    removed: of_stamp(part.removed),
    consent: part.consent.map(consent => {
      ConsentView { shop_may_keep: consent.shop_may_keep, given: of_stamp(consent.given) }
    }),
    settled: part.settled.map(settlement => of_stamp(settlement.recorded)),
  }
}

pub data PaymentView is Json {
  number: Int,
  kind: payment.Kind,
  amount_cents: Int,
  method: Method,
  note: Text,
  recorded: StampView,
  voided: VoidingView?,
}

pub fn of_payment(repair: Repair, at: Int) -> PaymentView {
  claim result.number == at + 1
    and result.kind == repair.payments[at].kind
    and result.amount_cents == repair.payments[at].amount_cents
    and result.method == repair.payments[at].method
    and result.note == repair.payments[at].note
    and shows(result.recorded, repair.payments[at].recorded)

  // It's shown as voided exactly when it no longer counts.
  claim result.voided?.explanation == repair.payments[at].voided?.explanation
    and shows(result.voided?.recorded, repair.payments[at].voided?.recorded)

  entry = repair.payments[at]
  PaymentView {
    number: at + 1,
    kind: entry.kind,
    amount_cents: entry.amount_cents,
    method: entry.method,
    note: entry.note,
    recorded: of_stamp(entry.recorded),
    voided: entry.voided.map(of_voiding),
  }
}
