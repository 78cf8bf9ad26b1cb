// The terms that the claims about a repair are written in. None of these calls the methods that it
// describes, so that one slip can't be in both.
part of repair

// Only the newest estimate can be answered, once, and while the repair is open.
pub spec fn can_answer(repair: Repair, at: Int) -> Bool {
  repair.closed is none
    and 0 <= at
    and at == repair.estimates.size - 1
    and repair.estimates[at].answer is none
}

// Every charge on the bill is for one of these lines, and neither an item nor the whole is over.
pub spec fn covers(lines: [Line], entries: [Work]) -> Bool {
  (every entry in entries {
    entry.voided is not none or lines.any(line => line.item == entry.item)
  })
    and work.bill(entries) <= lines.sum(line => line.price_cents)
    and every line in lines { work.bill_for(entries, line.item) <= line.price_cents }
}

// The latest accepted estimate has room for this charge.
spec fn allows(repair: Repair, item: Str, cents: Int) -> Bool {
  agreed_at = repair.agreed_at else return false
  lines = repair.estimates[agreed_at].lines
  work.bill(repair.work) + cents <= lines.sum(line => line.price_cents)
    and lines.any(line => line.item == item)
    and lines.all(
      line => line.item != item or work.bill_for(repair.work, item) + cents <= line.price_cents
    )
}

spec fn is_held(repair: Repair, at: Int) -> Bool {
  0 <= at < repair.parts.size and repair.parts[at].settled is none
}

// The most that a payment may bring the amount paid to.
spec fn most_to_pay(repair: Repair) -> Int {
  if repair.closed is not none {
    work.bill(repair.work)
  } else if repair.agreed_at is some(at) {
    repair.estimates[at].lines.sum(line => line.price_cents)
  } else {
    0
  }
}

spec fn owed(repair: Repair) -> Int { work.bill(repair.work) - payment.net(repair.payments) }

// The only difference is one more payment or refund, which isn't voided.
pub spec fn gains_entry(
  was: Repair,
  now: Repair,
  kind: payment.Kind,
  cents: Int,
  recorded: Stamp,
) -> Bool {
  entry = now.payments.last() else return false
  now == Repair { ..was, payments: now.payments }
    and now.payments == was.payments + [entry]
    and entry.kind == kind
    and entry.amount_cents == cents
    and entry.recorded == recorded
    and entry.voided is none
}

// The only difference is that this payment or refund has been voided.
pub spec fn voids_entry(
  was: Repair,
  now: Repair,
  at: Int,
  explanation: Str,
  recorded: Stamp,
) -> Bool {
  now == Repair { ..was, payments: now.payments }
    and now.payments.size == was.payments.size
    and now.payments.get(at)?.voided is some(voiding)
    and voiding.explanation == explanation
    and voiding.recorded == recorded
    and (Payment { ..now.payments[at], voided: none }) == was.payments[at]
    and every other in 0..now.payments.size {
      other == at or now.payments[other] == was.payments[other]
    }
}

// The other half of this repair's last payment or refund is the other repair's last.
pub spec fn ends_linked_to(repair: Repair, other: Repair, other_id: Str) -> Bool {
  repair.payments.last()?.other_half is some(link)
    and link.repair_id == other_id
    and link.at == other.payments.size - 1
}
