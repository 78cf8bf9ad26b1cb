// Why a repair refuses a change. A client gets the case's name as the error's code, apart from
// `payment_voided` and `bill_not_final`.

pub table Refusal      | status: u16 | message: Literal {
  not_found            | 404         | "This repair has no entry with that number."
  not_owner            | 403         | "Only the watch's owner can decide that."
  record_full          | 409         | "This repair has no room for more of those."
  already_answered     | 409         | "That estimate has been answered."
  superseded           | 409         | "A newer estimate has replaced that one."
  bill_not_covered     | 409         | "That estimate doesn't cover the work already on the bill."
  no_accepted_estimate | 409         | "The owner hasn't accepted an estimate."
  not_on_estimate      | 409         | "That item isn't on the latest accepted estimate."
  over_estimate        | 409         | "That would push the bill past the latest accepted estimate."
  over_item_price      | 409         | "That would charge more for the item than its agreed price."
  already_voided       | 409         | "That work has been taken off the bill."
  already_settled      | 409         | "That part has been accounted for."
  no_consent           | 409         | "The owner hasn't consented to the shop keeping that part."
  too_often            | 429         | "That's too many consents at once. Try again in a minute."
  parts_outstanding    | 409         | "A removed part hasn't been returned, kept or written off."
  closed               | 409         | "This repair is closed."
  overpayment          | 409         | "That would pay past the accepted estimate or the final bill."
  over_refund          | 409         | "That would take what's been paid below zero."
  payment_voided       | 409         | "That payment or refund has been voided."
  not_closed           | 409         | "The watch can't leave until its repair is closed."
  already_handed_over  | 409         | "The watch has been handed over."
  balance_due          | 409         | "Money is owed, so it takes a manager and an explanation."
  bill_not_final       | 409         | "A credit can't be moved until its repair is closed."
  no_credit            | 409         | "No refund is due on this repair."
  different_owner      | 409         | "The other repair is someone else's."
}

// The case that a client is told. Some cases share a code, each in its own words.
pub fn Refusal.code(self) -> Refusal {
  match self {
    :payment_voided => :already_voided
    :bill_not_final => :not_closed
    else => self
  }
}
