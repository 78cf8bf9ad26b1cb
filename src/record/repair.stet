// The record of one watch's repair. Only the methods here can change it.
import server/store
import ./closing { Closing }
import ./estimate { Answer, Cents, Decision, Estimate, Line, Lines }
import ./handover { Handover }
import ./part { Consent, Fate, Part, Settlement }
import ./payment { Amount, Link, Method, Payment, PaymentLog }
import ./refusal { Refusal }
import ./stamp { Person, Stamp }
import ./voiding { Voiding }
import ./words { Explanation, Label, Note }
import ./work { Work, WorkLog }

const max_estimates = 50
const max_parts = 500

pub type Repair {
  pub readonly owner: Person,
  pub readonly watch: Label,
  pub readonly opened: Stamp,
  pub readonly estimates: List<Estimate> = [],  // oldest first
  pub readonly agreed_at: Int? = none,
  pub readonly work: WorkLog = [],
  pub readonly parts: List<Part> = [],
  pub readonly closed: Closing? = none,
  pub readonly payments: PaymentLog = [],
  pub readonly handover: Handover? = none,
}
  // Nobody but the owner has answered an estimate.
  claim every estimate in @estimates {
    if estimate.answer is some(answer) { answer.given.by.id == @owner.id }
  }

  // `agreed_at` is the position of the latest accepted estimate.
  claim if @agreed_at is some(at) {
    0 <= at < @estimates.size
      and @estimates[at].answer is some(answer)
      and answer.decision is :accepted
  }

  claim every at in 0..@estimates.size {
    if @estimates[at].answer is some(answer) and answer.decision is :accepted {
      @agreed_at is some(latest) and at <= latest
    }
  }

  // There's no work without an accepted estimate, and the bill is within the latest one.
  claim if @agreed_at is none { @work.size == 0 }
  claim if @agreed_at is some(at) {
    every entry in @work {
      entry.voided is not none or @estimates[at].lines.any(line => line.item == entry.item)
    }
  }

  claim if @agreed_at is some(at) {
    work.bill(@work) <= @estimates[at].lines.sum(line => line.price_cents)
  }

  claim if @agreed_at is some(at) {
    every line in @estimates[at].lines { work.bill_for(@work, line.item) <= line.price_cents }
  }

  // The shop has kept no part without its owner's consent.
  claim every part in @parts {
    if part.consent is some(consent) { consent.given.by.id == @owner.id }
  }

  claim every part in @parts {
    if part.settled is some(settlement) and settlement.fate is :kept {
      part.consent is some(consent) and consent.shop_may_keep
    }
  }

  // A closed repair has every removed part accounted for.
  claim if @closed is not none {
    every part in @parts { part.settled is not none }
  }

  // What's been paid is never below zero.
  claim payment.net(@payments) >= 0

  // A watch has only left after closing, and with an explanation if money was owed.
  claim if @handover is some(handover) {
    @closed is not none and (handover.balance_cents <= 0 or handover.explanation is not none)
  }

pub Repair is store.Row
pub Repair is Equal

pub fn Repair.new(take owner: Person, take watch: Label, take opened: Stamp) -> Repair {
  claim result.owner == old owner and result.watch == old watch and result.opened == old opened

  Repair { owner, watch, opened }
}

pub type Status = open | closed

pub fn Repair.status(self) -> Status {
  if @closed is none { :open } else { :closed }
}

pub fn Repair.bill(self) -> Int {
  claim result == work.bill(@work)

  @work.sum(entry => entry.billed())
}

pub fn Repair.paid(self) -> Int {
  claim result == payment.net(@payments)

  @payments.sum(entry => entry.paid())
}

// What the owner owes. It's negative if they've paid more than the bill.
pub fn Repair.balance(self) -> Int { @bill() - @paid() }

// What's left to do at the counter. A closed repair may be waiting for two of these at once.
pub type Waiting = collection | payment | refund

pub fn Repair.is_waiting_for(self, waiting: Waiting) -> Bool {
  @closed is not none and match waiting {
    :collection => @handover is none
    :payment => @balance() > 0
    :refund => @balance() < 0
  }
}

fn Repair.billed_for(self, item: Str) -> Int {
  @work.sum(entry => if entry.item == item { entry.billed() } else { 0 })
}

// Returns whether the bill so far would be allowed under this estimate.
pub fn Repair.is_covered_by(self, estimate: Estimate) -> Bool {
  @work.all(entry => entry.voided is not none or estimate.lists(entry.item))
    and @bill() <= estimate.total()
    and estimate.lines.all(line => @billed_for(line.item) <= line.price_cents)
}

fn Repair.check_open(self) {
  if @closed is not none { fail Refusal.closed }
}

// An earlier estimate that's still waiting can no longer be answered.
pub fn Repair.write_estimate(edit self, take lines: Lines, take note: Note, take written: Stamp) {
  // An estimate that covers the bill is never refused, and starts out unanswered.
  claim succeeds == (old @closed is none and old @estimates.size < 50 and covers(old lines, @work))
  claim if succeeds {
    @estimates
      == old @estimates
        + [Estimate { lines: old lines, note: old note, written: old written, answer: none }]
  }

  claim self == Repair { ..old self, estimates: @estimates }

  @check_open()
  if @estimates.size >= max_estimates { fail Refusal.record_full }
  estimate = Estimate { lines, note, written }
  if not @is_covered_by(estimate) { fail Refusal.bill_not_covered }
  @estimates.push(estimate)
}

// The owner names the estimate, so they can't accept a revision that arrived while they were
// reading the one before.
pub fn Repair.answer(edit self, at: Int, decision: Decision, take given: Stamp) {
  // A valid answer is never refused, and is stored as it was given.
  claim succeeds
    == (can_answer(old self, at)
      and (old given).by.id == @owner.id
      and (decision is :declined or covers(old @estimates[at].lines, old @work)))
  claim if succeeds {
    @estimates[at].answer == Answer { decision, given: old given }
  }

  // The owner isn't held to anything else, and a decline leaves the agreement as it was.
  claim @agreed_at == if succeeds and decision is :accepted { some(at) } else { old @agreed_at }
  claim self == Repair { ..old self, estimates: @estimates, agreed_at: @agreed_at }
  claim @estimates.size == old @estimates.size and every other in 0..@estimates.size {
    (succeeds and other == at) or @estimates[other] == (old @estimates)[other]
  }

  @check_open()
  if given.by.id != @owner.id { fail Refusal.not_owner }
  estimate = @estimates.get(at) else fail Refusal.not_found
  if estimate.answer is not none { fail Refusal.already_answered }
  if at != @estimates.size - 1 { fail Refusal.superseded }

  // Work may have gone on under the earlier estimate while this one waited.
  if decision is :accepted and not @is_covered_by(estimate) { fail Refusal.bill_not_covered }
  @estimates[at].answer = Answer { decision, given }
  if decision is :accepted { @agreed_at = at }
}

// Only the newest estimate can be answered, once, and while the repair is open.
pub spec fn can_answer(repair: Repair, at: Int) -> Bool {
  repair.closed is none
    and 0 <= at
    and at == repair.estimates.size - 1
    and repair.estimates[at].answer is none
}

// Every charge on the bill is for one of these lines, and neither an item nor the whole is over.
pub spec fn covers(lines: [Line], entries: [Work]) -> Bool {
  (every entry in entries {
    entry.voided is not none or lines.any(line => line.item == entry.item)
  })
    and work.bill(entries) <= lines.sum(line => line.price_cents)
    and every line in lines { work.bill_for(entries, line.item) <= line.price_cents }
}

pub fn Repair.record_work(
  edit self,
  take item: Label,
  charge_cents: Cents,
  take note: Note,
  take recorded: Stamp,
) {
  // Work that the owner agreed to is never refused, whatever revision is waiting.
  claim succeeds
    == (old @closed is none and old @work.size < 500 and allows(old self, old item, charge_cents))
  claim if succeeds { @bill() == (old self).bill() + charge_cents }
  claim if succeeds {
    @work
      == old @work + [
        Work { item: old item, charge_cents, note: old note, recorded: old recorded, voided: none },
      ]
  }

  claim self == Repair { ..old self, work: @work }

  @check_open()
  if @work.size >= work.max_entries { fail Refusal.record_full }
  agreed = @estimates[@agreed_at else fail Refusal.no_accepted_estimate]
  if not agreed.lists(item) { fail Refusal.not_on_estimate }
  if @bill() + charge_cents > agreed.total() { fail Refusal.over_estimate }

  item_total = @billed_for(item) + charge_cents
  if agreed.lines.any(line => line.item == item and item_total > line.price_cents) {
    fail Refusal.over_item_price
  }

  @work.push(Work { item, charge_cents, note, recorded })
}

spec fn allows(repair: Repair, item: Str, cents: Int) -> Bool {
  agreed_at = repair.agreed_at else return false
  lines = repair.estimates[agreed_at].lines
  work.bill(repair.work) + cents <= lines.sum(line => line.price_cents)
    and lines.any(line => line.item == item)
    and lines.all(
      line => line.item != item or work.bill_for(repair.work, item) + cents <= line.price_cents
    )
}

pub fn Repair.void_work(
  edit self,
  at: Int,
  take explanation: Explanation,
  is_by_manager: Bool,
  take recorded: Stamp,
) {
  // Any charge can be taken off the bill, though it takes a manager once the repair is closed. No
  // other goes with it.
  claim succeeds
    == ((old @closed is none or is_by_manager)
      and old @work.get(at) is some(was)
      and was.voided is none)
  claim if succeeds { @bill() == (old self).bill() - (old @work)[at].charge_cents }
  claim if succeeds {
    @work[at].voided == Voiding { explanation: old explanation, recorded: old recorded }
  }

  claim @work.size == old @work.size and every other in 0..@work.size {
    (succeeds and other == at) or @work[other] == (old @work)[other]
  }

  claim self == Repair { ..old self, work: @work }

  if not is_by_manager { @check_open() }
  entry = @work.get(at) else fail Refusal.not_found
  if entry.voided is not none { fail Refusal.already_voided }
  @work[at].voided = Voiding { explanation, recorded }
}

// This needs no estimate: a part that's out of the watch has to be on the record, whyever it's out.
pub fn Repair.record_removal(edit self, take description: Label, take removed: Stamp) {
  // A removed part always gets on the record, as held by the shop and with no consent.
  claim succeeds == (old @closed is none and old @parts.size < 500)
  claim if succeeds {
    @parts
      == old @parts + [
        Part { description: old description, removed: old removed, consent: none, settled: none },
      ]
  }

  claim self == Repair { ..old self, parts: @parts }

  @check_open()
  if @parts.size >= max_parts { fail Refusal.record_full }
  @parts.push(Part { description, removed })
}

// The owner may change their mind until the part is settled.
pub fn Repair.set_consent(edit self, at: Int, shop_may_keep: Bool, take given: Stamp) {
  // Giving or withdrawing consent is never refused while the shop holds the part, and is stored as
  // it was given.
  claim succeeds == (is_held(old self, at) and (old given).by.id == @owner.id)
  claim if succeeds {
    @parts[at] == Part { ..(old @parts)[at], consent: Consent { shop_may_keep, given: old given } }
  }

  // It's for that one part, and agrees to nothing else.
  claim self == Repair { ..old self, parts: @parts }
  claim @parts.size == old @parts.size and every other in 0..@parts.size {
    (succeeds and other == at) or @parts[other] == (old @parts)[other]
  }

  @check_open()
  if given.by.id != @owner.id { fail Refusal.not_owner }
  part = @parts.get(at) else fail Refusal.not_found
  if part.settled is not none { fail Refusal.already_settled }
  @parts[at].consent = Consent { shop_may_keep, given }
}

spec fn is_held(repair: Repair, at: Int) -> Bool {
  0 <= at < repair.parts.size and repair.parts[at].settled is none
}

pub fn Repair.settle_part(edit self, at: Int, take fate: Fate, take recorded: Stamp) {
  // A part that the shop holds can always be accounted for, and that accounts for no other.
  claim succeeds
    == (is_held(old self, at)
      and (old fate is not :kept or (old @parts)[at].consent?.shop_may_keep == true))
  claim if succeeds {
    @parts[at]
      == Part { ..(old @parts)[at], settled: Settlement { fate: old fate, recorded: old recorded } }
  }

  claim @parts.size == old @parts.size and every other in 0..@parts.size {
    (succeeds and other == at) or @parts[other] == (old @parts)[other]
  }

  claim self == Repair { ..old self, parts: @parts }

  @check_open()
  part = @parts.get(at) else fail Refusal.not_found
  if part.settled is not none { fail Refusal.already_settled }
  if fate is :kept and part.consent?.shop_may_keep != true { fail Refusal.no_consent }
  @parts[at].settled = Settlement { fate, recorded }
}

pub fn Repair.close(edit self, take closing: Closing) {
  // Nothing else, such as an estimate that nobody answers, can hold a repair open.
  claim succeeds == (old @closed is none and every part in old @parts { part.settled is not none })
  claim if succeeds { @closed == old closing }
  claim self == Repair { ..old self, closed: @closed }

  @check_open()
  if @parts.any(part => part.settled is none) { fail Refusal.parts_outstanding }
  @closed = closing
}

// Most people pay at collection, so this goes on after closing.
pub fn Repair.record_payment(
  edit self,
  kind: payment.Kind,
  amount_cents: Amount,
  method: Method,
  take note: Note,
  take recorded: Stamp,
) {
  // Money is only refused past a limit, and each kind only has the limit that it moves towards.
  claim succeeds
    == (old @payments.size < 200
      and if kind is :payment {
        payment.net(old @payments) + amount_cents <= most_to_pay(old self)
      } else {
        amount_cents <= payment.net(old @payments)
      })

  claim if succeeds {
    @payments
      == old @payments + [
        Payment {
          kind,
          amount_cents,
          method,
          note: old note,
          recorded: old recorded,
          voided: none,
          other_half: none,
        },
      ]
  }

  claim self == Repair { ..old self, payments: @payments }

  if @payments.size >= payment.max_entries { fail Refusal.record_full }
  match kind {
    :payment => if @paid() + amount_cents > @payment_limit() { fail Refusal.overpayment }
    :refund => if amount_cents > @paid() { fail Refusal.over_refund }
  }

  @payments.push(Payment { kind, amount_cents, method, note, recorded })
}

fn Repair.payment_limit(self) -> Int {
  if @closed is not none { return @bill() }
  @estimates[@agreed_at else return 0].total()
}

spec fn most_to_pay(repair: Repair) -> Int {
  if repair.closed is not none {
    work.bill(repair.work)
  } else if repair.agreed_at is some(at) {
    repair.estimates[at].lines.sum(line => line.price_cents)
  } else {
    0
  }
}

pub fn Repair.void_payment(
  edit self,
  at: Int,
  take explanation: Explanation,
  take recorded: Stamp,
) {
  // A refund can always be voided, even if that leaves the owner overpaid, and a payment can unless
  // it would leave less than nothing paid. No other entry goes with it.
  claim succeeds
    == (old @payments.get(at) is some(was)
      and was.voided is none
      and (was.kind is :refund or was.amount_cents <= payment.net(old @payments)))
  claim if succeeds {
    @payments[at].voided == Voiding { explanation: old explanation, recorded: old recorded }
  }

  claim @payments.size == old @payments.size and every other in 0..@payments.size {
    (succeeds and other == at) or @payments[other] == (old @payments)[other]
  }

  claim self == Repair { ..old self, payments: @payments }

  entry = @payments.get(at) else fail Refusal.not_found
  if entry.voided is not none { fail Refusal.payment_voided }
  if entry.paid() > @paid() { fail Refusal.over_refund }
  @payments[at].voided = Voiding { explanation, recorded }
}

// The only difference is that this payment or refund has been voided.
pub spec fn voids_entry(
  was: Repair,
  now: Repair,
  at: Int,
  explanation: Str,
  recorded: Stamp,
) -> Bool {
  now == Repair { ..was, payments: now.payments }
    and now.payments.size == was.payments.size
    and now.payments.get(at)?.voided is some(voiding)
    and voiding.explanation == explanation
    and voiding.recorded == recorded
    and (Payment { ..now.payments[at], voided: none }) == was.payments[at]
    and every other in 0..now.payments.size {
      other == at or now.payments[other] == was.payments[other]
    }
}

// Refunds what's due on this repair, pays that towards `other`, and returns the amount.
pub fn Repair.move_credit(
  edit self,
  edit other: Repair,
  own_id: Str,
  other_id: Str,
  refund_note: Note,
  payment_note: Note,
  recorded: Stamp,
) -> Amount {
  // A credit goes to any of its owner's repairs that could take it as a payment, and to no other.
  claim succeeds
    == (old @closed is not none
      and owed(old self) < 0
      and other.owner.id == @owner.id
      and old @payments.size < 200
      and (old other).payments.size < 200
      and payment.net((old other).payments) - owed(old self) <= most_to_pay(old other))
  claim if succeeds {
    gains_entry(old self, self, :refund, result, recorded)
      and @payments.last() is some(entry)
      and entry.method is :other
      and entry.note == refund_note
  }

  claim if succeeds {
    gains_entry(old other, other, :payment, result, recorded)
      and other.payments.last() is some(entry)
      and entry.method is :other
      and entry.note == payment_note
  }

  claim if succeeds {
    ends_linked_to(self, other, other_id) and ends_linked_to(other, self, own_id)
  }

  // All of it moves or none does, and the owner owes no more and no less in all.
  claim if succeeds { owed(self) == 0 } else { self == old self and other == old other }
  claim owed(self) + owed(other) == owed(old self) + owed(old other)

  if @closed is none { fail Refusal.bill_not_final }
  credit = -@balance()
  if credit <= 0 { fail Refusal.no_credit }
  if other.owner.id != @owner.id { fail Refusal.different_owner }
  if max(@payments.size, other.payments.size) >= payment.max_entries { fail Refusal.record_full }

  // Voided refunds can leave a credit that's too large for one entry, and so for any estimate.
  amount_cents = Amount.of(credit) else fail Refusal.overpayment

  // The payment goes first, since only it can still be refused.
  other.record_payment(:payment, amount_cents, :other, payment_note, recorded)
  @record_payment(:refund, amount_cents, :other, refund_note, recorded)
  (refund_at, payment_at) = (@payments.size - 1, other.payments.size - 1)
  @payments[refund_at].other_half = Link { repair_id: other_id, at: payment_at }
  other.payments[payment_at].other_half = Link { repair_id: own_id, at: refund_at }
  amount_cents
}

// The other half of this repair's last payment or refund is the other repair's last.
pub spec fn ends_linked_to(repair: Repair, other: Repair, other_id: Str) -> Bool {
  repair.payments.last()?.other_half is some(link)
    and link.repair_id == other_id
    and link.at == other.payments.size - 1
}

// The only difference is one more payment or refund, which isn't voided.
pub spec fn gains_entry(
  was: Repair,
  now: Repair,
  kind: payment.Kind,
  cents: Int,
  recorded: Stamp,
) -> Bool {
  entry = now.payments.last() else return false
  now == Repair { ..was, payments: now.payments }
    and now.payments == was.payments + [entry]
    and entry.kind == kind
    and entry.amount_cents == cents
    and entry.recorded == recorded
    and entry.voided is none
}

pub fn Repair.hand_over(
  edit self,
  take collected_by: Label,
  take explanation: Explanation?,
  is_by_manager: Bool,
  take recorded: Stamp,
) {
  // Nothing else, such as a refund that's due, can keep a watch from its owner.
  claim succeeds
    == (old @closed is not none
      and old @handover is none
      and (owed(old self) <= 0 or (is_by_manager and old explanation is not none)))
  claim if succeeds {
    @handover is some(handover)
      and handover.collected_by == old collected_by
      and handover.explanation == old explanation
      and handover.balance_cents == owed(old self)
      and handover.recorded == old recorded
  }

  claim self == Repair { ..old self, handover: @handover }

  if @closed is none { fail Refusal.not_closed }
  if @handover is not none { fail Refusal.already_handed_over }
  balance_cents = @balance()
  is_excused = is_by_manager and explanation is not none
  if balance_cents > 0 and not is_excused { fail Refusal.balance_due }
  @handover = Handover { collected_by, explanation, balance_cents, recorded }
}

spec fn owed(repair: Repair) -> Int { work.bill(repair.work) - payment.net(repair.payments) }
