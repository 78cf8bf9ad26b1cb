// Putting one repair's credit towards another.
part of repair

// The ids of the repair that has the credit, and of the one that gets it.
pub data Move { from_id: Text, to_id: Text }

fn Move.refund_note(self) -> Note { "Moved to repair {@to_id}" }

fn Move.payment_note(self) -> Note { "Moved from repair {@from_id}" }

// Refunds what's due on this repair, pays that towards `other`, and returns the amount.
pub fn Repair.move_credit(edit self, edit other: Repair, move: Move, recorded: Stamp) -> Amount {
  // A credit goes to any of its owner's repairs that could take it as a payment, and to no other.
  claim succeeds
    == (old @closed is not none
      and owed(old self) < 0
      and other.owner.id == @owner.id
      and old @payments.size < 200
      and (old other).payments.size < 200
      and payment.net((old other).payments) - owed(old self) <= most_to_pay(old other))
  claim if succeeds {
    gains_entry(old self, self, :refund, result, recorded)
      and @payments.last() is some(entry)
      and entry.method is :other
      and entry.note == move.refund_note()
  }

  claim if succeeds {
    gains_entry(old other, other, :payment, result, recorded)
      and other.payments.last() is some(entry)
      and entry.method is :other
      and entry.note == move.payment_note()
  }

  claim if succeeds {
    ends_linked_to(self, other, move.to_id) and ends_linked_to(other, self, move.from_id)
  }

  // All of it moves or none does, and the owner owes no more and no less in all.
  claim if succeeds { owed(self) == 0 } else { self == old self and other == old other }
  claim owed(self) + owed(other) == owed(old self) + owed(old other)

  if @closed is none { fail Refusal.bill_not_final }
  credit = -@balance()
  if credit <= 0 { fail Refusal.no_credit }
  if other.owner.id != @owner.id { fail Refusal.different_owner }
  if max(@payments.size, other.payments.size) >= payment.max_entries { fail Refusal.record_full }

  // Voided refunds can leave a credit that's too large for one entry, and so for any estimate.
  amount_cents = Amount.of(credit) else fail Refusal.overpayment

  refund = Payment {
    kind: :refund,
    amount_cents,
    method: :other,
    note: move.refund_note(),
    recorded,
    other_half: Link { repair_id: move.to_id, at: other.payments.size },
  }

  // The payment goes first, since only it can still be refused.
  other.add_payment(Payment {
    kind: :payment,
    amount_cents,
    method: :other,
    note: move.payment_note(),
    recorded,
    other_half: Link { repair_id: move.from_id, at: @payments.size },
  })

  @add_payment(refund)
  amount_cents
}
