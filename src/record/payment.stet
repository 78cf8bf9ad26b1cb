// Money that has changed hands, in either direction.
import ./stamp { Stamp }
import ./voiding { Voiding }
import ./words { Note }

pub type Amount = Int where 1 <= it <= 1_000_000_000_000

pub type Kind = payment | refund
pub type Method = cash | card | transfer | other

pub data Payment {
  kind: Kind,
  amount_cents: Amount,
  method: Method,
  note: Note,
  recorded: Stamp,
  voided: Voiding? = none,
  other_half: Link? = none,  // Only a move sets this, and those of earlier releases didn't.
}

// Where an entry is: its repair, and its position among that one's payments.
pub data Link { repair_id: Text, at: Int }

// What this entry adds to the amount that's been paid.
pub fn Payment.paid(self) -> Int {
  if @voided is not none { return 0 }
  if @kind is :payment { @amount_cents } else { -@amount_cents }
}

// Payments less refunds, for claims. This doesn't call `paid`, so that one slip can't be in both.
pub spec fn net(entries: [Payment]) -> Int {
  entries.sum(entry => {
    if entry.voided is not none {
      0
    } else if entry.kind is :refund {
      -entry.amount_cents
    } else {
      entry.amount_cents
    }
  })
}

pub const max_entries = 200

pub type PaymentLog = List<Payment> where it.size <= max_entries
