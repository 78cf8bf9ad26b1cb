// The record of one watch's repair, and what's always true of it. Only the methods in repair/ can
// change it.
import server/store
import ./closing { Closing }
import ./estimate { Answer, Cents, Decision, Estimate, Line, Lines }
import ./handover { Handover }
import ./part { Consent, Fate, Part, Settlement }
import ./payment { Amount, Link, Method, Payment, PaymentLog }
import ./refusal { Refusal }
import ./stamp { Person, Stamp }
import ./voiding { Voiding }
import ./words { Explanation, Label, Note }
import ./work { Work, WorkLog }

part repair/estimates, repair/bill, repair/parts, repair/payments, repair/credit, repair/ending
part repair/specs

pub type Repair {
  pub readonly owner: Person,
  pub readonly watch: Label,
  pub readonly opened: Stamp,
  pub readonly estimates: List<Estimate> = [],  // oldest first
  pub readonly agreed_at: Int? = none,
  pub readonly work: WorkLog = [],
  pub readonly parts: List<Part> = [],
  pub readonly closed: Closing? = none,
  pub readonly payments: PaymentLog = [],
  pub readonly handover: Handover? = none,
}
  // Nobody but the owner has answered an estimate.
  claim every estimate in @estimates {
    if estimate.answer is some(answer) { answer.given.by.id == @owner.id }
  }

  // `agreed_at` is the position of the latest accepted estimate.
  claim if @agreed_at is some(at) {
    0 <= at < @estimates.size
      and @estimates[at].answer is some(answer)
      and answer.decision is :accepted
  }

  claim every at in 0..@estimates.size {
    if @estimates[at].answer is some(answer) and answer.decision is :accepted {
      @agreed_at is some(latest) and at <= latest
    }
  }

  // There's no work without an accepted estimate, and the bill is within the latest one.
  claim if @agreed_at is none { @work.size == 0 }
  claim if @agreed_at is some(at) {
    every entry in @work {
      entry.voided is not none or @estimates[at].lines.any(line => line.item == entry.item)
    }
  }

  claim if @agreed_at is some(at) {
    work.bill(@work) <= @estimates[at].lines.sum(line => line.price_cents)
  }

  claim if @agreed_at is some(at) {
    every line in @estimates[at].lines { work.bill_for(@work, line.item) <= line.price_cents }
  }

  // The shop has kept no part without its owner's consent.
  claim every part in @parts {
    if part.consent is some(consent) { consent.given.by.id == @owner.id }
  }

  claim every part in @parts {
    if part.settled is some(settlement) and settlement.fate is :kept {
      part.consent is some(consent) and consent.shop_may_keep
    }
  }

  // A closed repair has every removed part accounted for.
  claim if @closed is not none {
    every part in @parts { part.settled is not none }
  }

  // What's been paid is never below zero.
  claim payment.net(@payments) >= 0

  // A watch has only left after closing, and with an explanation if money was owed.
  claim if @handover is some(handover) {
    @closed is not none and (handover.balance_cents <= 0 or handover.explanation is not none)
  }

pub Repair is store.Row
pub Repair is Equal

pub fn Repair.new(take owner: Person, take watch: Label, take opened: Stamp) -> Repair {
  claim result.owner == old owner and result.watch == old watch and result.opened == old opened

  Repair { owner, watch, opened }
}

pub type Status = open | closed

pub fn Repair.status(self) -> Status {
  if @closed is none { :open } else { :closed }
}

fn Repair.check_open(self) {
  if @closed is not none { fail Refusal.closed }
}
