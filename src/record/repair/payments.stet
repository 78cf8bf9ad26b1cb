// Payments and refunds, and what they leave owing.
part of repair

pub fn Repair.paid(self) -> Int {
  claim result == payment.net(@payments)

  @payments.sum(entry => entry.paid())
}

// What the owner owes. It's negative if they've paid more than the bill.
pub fn Repair.balance(self) -> Int { @bill() - @paid() }

// Most people pay at collection, so this goes on after closing.
pub fn Repair.record_payment(
  edit self,
  kind: payment.Kind,
  amount_cents: Amount,
  method: Method,
  take note: Note,
  take recorded: Stamp,
) {
  // Money is only refused past a limit, and each kind only has the limit that it moves towards.
  claim succeeds
    == (old @payments.size < 200
      and if kind is :payment {
        payment.net(old @payments) + amount_cents <= most_to_pay(old self)
      } else {
        amount_cents <= payment.net(old @payments)
      })

  claim if succeeds {
    @payments
      == old @payments + [
        Payment {
          kind,
          amount_cents,
          method,
          note: old note,
          recorded: old recorded,
          voided: none,
          other_half: none,
        },
      ]
  }

  claim self == Repair { ..old self, payments: @payments }

  @add_payment(Payment { kind, amount_cents, method, note, recorded })
}

// Every payment and refund goes through this, whether it's typed or half of a move.
fn Repair.add_payment(edit self, take entry: Payment) {
  if @payments.size >= payment.max_entries { fail Refusal.record_full }
  match entry.kind {
    :payment => if @paid() + entry.amount_cents > @payment_limit() { fail Refusal.overpayment }
    :refund => if entry.amount_cents > @paid() { fail Refusal.over_refund }
  }

  @payments.push(entry)
}

fn Repair.payment_limit(self) -> Int {
  if @closed is not none { return @bill() }
  @estimates[@agreed_at else return 0].total()
}

// This voids one entry. If that's half of a move, `payments.void_entry` also voids the other half,
// so a move's refund stays if the other repair can't give up its payment.
pub fn Repair.void_payment(
  edit self,
  at: Int,
  take explanation: Explanation,
  take recorded: Stamp,
) {
  // This repair lets any refund be voided, even if that leaves the owner overpaid, and any payment
  // unless it would leave less than nothing paid. None of its other entries goes with it.
  claim succeeds
    == (old @payments.get(at) is some(was)
      and was.voided is none
      and (was.kind is :refund or was.amount_cents <= payment.net(old @payments)))
  claim if succeeds {
    @payments[at].voided == Voiding { explanation: old explanation, recorded: old recorded }
  }

  claim @payments.size == old @payments.size and every other in 0..@payments.size {
    (succeeds and other == at) or @payments[other] == (old @payments)[other]
  }

  claim self == Repair { ..old self, payments: @payments }

  entry = @payments.get(at) else fail Refusal.not_found
  if entry.voided is not none { fail Refusal.payment_voided }
  if entry.paid() > @paid() { fail Refusal.over_refund }
  @payments[at].voided = Voiding { explanation, recorded }
}
