# Notes

## Open questions
None.

## Rules that must always hold
1. I'm only billed for work that's on the latest estimate that I accepted, and never past that estimate.
   One that I declined or haven't answered allows nothing.
2. Nobody but me can answer my estimates, or consent to the shop keeping my parts.
3. I'm only held to decisions as I gave them. A valid answer or consent of mine is never refused, and is
   recorded and shown with none of my words dropped. After a flood of consents I may have to wait, but
   never to withdraw one, and the shop can't keep my part while the server has no room for my withdrawal.
4. My repair isn't closed until every part taken out of my watch has been returned, kept with my
   consent, or written off with an explanation that I can read.
5. No other customer can see my repairs.
6. The record is never lost or rewritten, and what's voided stays on it. A closed repair only takes
   money, its handover and a manager's voiding of a charge, so its bill never rises.
7. Only a watchmaker opens a repair or records the shop's side of it, including money and the handover.
8. Each entry says who made it, and when.
9. No payment takes what I've paid past the estimate that I accepted, or past the bill once my repair
   is closed, and what I've paid is never below zero.
10. Moving my credit, or undoing that, never makes or loses money: both entries are recorded for the same
    amount, or both are voided, or nothing changes. It's never moved to someone else's repair.
11. A watch is handed over once at most, only after closing, and never with money owing unless a manager
    has explained why.
12. No request makes anyone a manager, and nobody can dismiss or demote the one who was added last, so the
    shop always has one.
13. A dismissed manager can do nothing that a customer can't, unless they're appointed as a watchmaker. A
    change of staff changes no repair.

## Other rules

### Repairs and lists
- Every watchmaker sees and may work on every repair. One may own a repair too, and then answers for it as
  any owner does.
- A repair opened for the wrong account is closed as `canceled`, and another is opened.
- Nothing happens by the passing of time, and silence is never consent. A repair is closed as `abandoned`
  under the usual rule for parts, so it stays open while the shop holds any.
- A list has the newest repairs first, in pages of 50, or of a `limit` from 1 to 200.
- A list's `customer` is matched as when opening a repair. An unknown name gives an empty list, and to a
  customer every name but their own is unknown. A filter that's left empty filters nothing.

### Estimates and the bill
- A revision is a whole estimate, and replaces the accepted one only when it's accepted. Until then,
  and if it's declined, work goes on under the accepted one, even if the revision is cheaper.
- A revision has to cover what's already on the bill, or it can't be written or accepted. So a discount
  on work that's done takes voiding the charge, and recording a lower one.
- Only the newest estimate can be answered, and an answer is final. An unanswered one shows as
  `awaiting_answer`, `superseded` (by a newer one), `outdated` (it no longer covers the bill, and
  can only be declined) or `lapsed` (the repair closed).
- Work names its item by the estimate's exact words, so an estimate can't list an item twice. An item
  may be charged in several entries, for less than its price, or not at all.
- Voiding is final. A plain watchmaker who tries to void a closed repair's charge gets 409 `closed`.

### Parts
- A removed part can be recorded without an accepted estimate, as when a watch is opened to inspect it.
  Billing a new part doesn't require one to be recorded.
- Consent is for one part, and the owner may change it until the part is settled. The shop still has to
  record that it kept the part, and any watchmaker may write one off whatever its owner said.
- An account may send 2,000 consents at once, yes or no, and then one a minute. Past that it gets 429
  `too_often`, unless it's withdrawing a yes.
- Returning, keeping or writing off a part is final. One that's put back in the watch is `returned`.
- While memory is short, keeping a part gets 507 before any 404 or 409. A retry of a keep that was
  saved, under the same idempotency key, still gets its first reply.

### Money and the handover
- An open repair with no accepted estimate takes no payment.
- A refund may be for anything up to what's been paid, and any watchmaker may refund or void a payment,
  even if that leaves money owing on a watch that has gone home.
- What's been paid never holds up an estimate, an answer, closing, or voiding a charge or a typed refund,
  even if that leaves the owner overpaid. Nor does a refund that's due hold up the handover.
- A move gives the first repair a refund, noted `Moved to repair ID`, and the second a payment, noted
  `Moved from repair ID`. Both have the method `other`, and the reply is 201 with `amount_cents`.
- The second repair may be open or closed, and either watch may have gone home. It has to be able to take
  the whole credit as a payment, so to move a part, type a refund and a payment.
- A move is refused with 404 if either repair doesn't exist, then 400 if they're the same one, and then
  409 `not_closed`, `no_credit`, `different_owner`, `record_full` or `overpayment`, in that order.
- Undoing a move replies with the entry that was named. It gets 409 `over_refund` if the second repair
  would be left with less than nothing paid, as when the credit has moved on. Typed entries are voided
  alone, whatever their notes say.
- A handover is refused with `not_closed`, `already_handed_over` or `balance_due`, in that order. It can't
  be undone, and keeps the balance of that moment.

### Accounts and staff
- A login's `role`, and each one in the list of staff, is 0 for a customer, 1 for a watchmaker, and any
  higher number for a manager.
- A manager who tries to change their own standing, or a later manager's, gets 403 `outranked`.
- Any change of standing applies from that person's next request, with the tokens that they have.
- Accounts can't be deleted, since the record names them. Nobody can sign up under an email address.
- A token lasts 30 days, and an account has up to 20, so a further login ends the least recently used. A
  new password ends the account's other tokens.
- A run of wrong passwords for a name gets that address 429, even with the right one.

### Limits
- Money is whole cents in the shop's one currency, up to 10,000,000,000 for a line, and from 1 to
  1,000,000,000,000 for a payment or a refund. Any tax is part of the price.
- A repair holds 50 estimates of 100 lines, 500 charges, 500 removed parts, and 200 payments and refunds
  together. Voided entries count.
- The name of a watch, an item, a part or whoever collects the watch has up to 200 bytes, and a note or
  an explanation 1,000. Such a name, or an explanation, needs a letter or a digit, of any script, that
  isn't a blank.
