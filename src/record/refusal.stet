// Why a repair refuses a change, and what the client gets. Some cases share a code, each in its own
// words.

pub table Refusal      | status: u16 | code: Literal          | message: Literal {
  not_found            | 404         | "not_found"            | "This repair has no entry with that number."
  not_owner            | 403         | "not_owner"            | "Only the watch's owner can decide that."
  record_full          | 409         | "record_full"          | "This repair has no room for more of those."
  already_answered     | 409         | "already_answered"     | "That estimate has been answered."
  superseded           | 409         | "superseded"           | "A newer estimate has replaced that one."
  bill_not_covered     | 409         | "bill_not_covered"     | "That estimate doesn't cover the work already on the bill."
  no_accepted_estimate | 409         | "no_accepted_estimate" | "The owner hasn't accepted an estimate."
  not_on_estimate      | 409         | "not_on_estimate"      | "That item isn't on the latest accepted estimate."
  over_estimate        | 409         | "over_estimate"        | "That would push the bill past the latest accepted estimate."
  over_item_price      | 409         | "over_item_price"      | "That would charge more for the item than its agreed price."
  already_voided       | 409         | "already_voided"       | "That work has been taken off the bill."
  already_settled      | 409         | "already_settled"      | "That part has been accounted for."
  no_consent           | 409         | "no_consent"           | "The owner hasn't consented to the shop keeping that part."
  too_often            | 429         | "too_often"            | "That's too many consents at once. Try again in a minute."
  parts_outstanding    | 409         | "parts_outstanding"    | "A removed part hasn't been returned, kept or written off."
  closed               | 409         | "closed"               | "This repair is closed."
  overpayment          | 409         | "overpayment"          | "That would pay past the accepted estimate or the final bill."
  over_refund          | 409         | "over_refund"          | "That would take what's been paid below zero."
  payment_voided       | 409         | "already_voided"       | "That payment or refund has been voided."
  not_closed           | 409         | "not_closed"           | "The watch can't leave until its repair is closed."
  already_handed_over  | 409         | "already_handed_over"  | "The watch has been handed over."
  balance_due          | 409         | "balance_due"          | "Money is owed, so it takes a manager and an explanation."
  bill_not_final       | 409         | "not_closed"           | "A credit can't be moved until its repair is closed."
  no_credit            | 409         | "no_credit"            | "No refund is due on this repair."
  different_owner      | 409         | "different_owner"      | "The other repair is someone else's."
}

// This catches a misspelled code.
expect Refusal.all.filter(it => "{it.code}" != it.name) == [:payment_voided, :bill_not_final]
