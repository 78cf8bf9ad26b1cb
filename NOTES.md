# Notes

## Open questions
None.

## Rules that must always hold
1. I'm never billed for work that's missing from the latest estimate that I accepted, and an
   estimate that I declined or haven't answered allows nothing.
2. My bill never goes past the latest estimate that I accepted.
3. Nobody but me can answer my estimates, or consent to the shop keeping my parts.
4. My repair isn't closed until every part taken out of my watch has been returned, kept with my
   consent, or written off with an explanation that I can read.
5. No other customer can see my repairs.
6. The record is never lost or rewritten: an estimate, my answer to it, a charge and a removed part
   all stay on it. So do a payment, a refund and a handover, though the first two can be voided.
   Apart from those three, and a manager's voiding a charge, a closed repair doesn't change.
7. A valid answer or consent of mine is never refused, and is recorded and shown as I gave it. After a
   flood of consents I may have to wait (below), but never to withdraw one.
8. Only a watchmaker opens a repair or records the shop's side of it, including money and the handover.
9. Each entry says who made it, and when.
10. A manager who has been dismissed can do nothing that a customer can't, unless a manager appoints
    them as a watchmaker.
11. Nobody can dismiss or demote the manager who was added last, so the shop always has one.
12. No request makes anyone a manager, and a change of managers changes no repair.
13. No payment takes what I've paid past the estimate that I accepted, or past the bill once my repair
    is closed, and what I've paid is never below zero.
14. A watch is handed over once at most, only after closing, and never with money owing unless a manager
    has explained why.
15. Moving my credit never makes or loses money: both entries are recorded, for the same amount, or
    neither is.
16. My credit is never moved to someone else's repair.
17. I'm never held to a decision that I didn't give: my words aren't dropped from an answer, and the
    shop can't keep my part while the server has no room for my withdrawal.
18. Undoing a move never makes or loses money: both entries are voided, or neither is.
19. Once my repair is closed, its bill never rises, and only a manager can lower it.

## Other rules
- A manager may dismiss any manager who was added before them, or make them a plain watchmaker.
  Changing their own standing, or a later manager's, gets 403 `outranked`.
- A change of standing applies from that person's next request, with the tokens that they have. They
  keep their account, their password and their own repairs, and their past entries still name them.
- Only the settings at a start add a manager, and only under a name that no account has. That dismisses
  nobody. A start under an existing account's name changes nobody's standing or password.
- Managers from the first releases, which kept no order, count as added at the same time. None of them
  can dismiss another, and any later one can dismiss them all.
- A login's `role` is 0 for a customer, 1 for a watchmaker, and any higher number for a manager.
- Only a manager can list the staff. The list gives each one's `role`, as a login does.
- Every watchmaker sees and may work on every repair.
- A watchmaker may own a repair, and then answers for it as any owner does.
- Someone else's repair gets 404, as if it didn't exist.
- The watchmaker checks at the counter whose account it is. Names may be in any script, and may look
  alike.
- A repair opened for the wrong account is closed as `canceled`, and another is opened. It's never
  moved or hidden.
- A revision is a whole estimate, and replaces the accepted one only when it's accepted. Until then,
  and if it's declined, work goes on under the accepted one, even if the revision is cheaper.
- A revision has to cover what's already on the bill, or it can't be written or accepted. So a discount
  on work that's done takes voiding the charge, and recording a lower one.
- Only the newest estimate can be answered, and an answer is final. An unanswered one shows as
  `awaiting_answer`, `superseded` (by a newer one), `outdated` (it no longer covers the bill, and
  can only be declined) or `lapsed` (the repair closed).
- Work names its item by the estimate's exact words, so an estimate can't list an item twice. An item
  may be charged in several entries, for less than its price, or not at all.
- No item is charged past its own agreed price, even if the whole bill would be within the estimate.
- Voiding takes a charge off the bill for good. It needs an explanation, and stays on the record.
- A removed part can be recorded without an accepted estimate, as when a watch is opened to inspect it.
- Billing a new part doesn't require recording an original, and none can be recorded after closing.
- Any watchmaker may write a part off, even one that its owner refused to let the shop keep.
- Consent is for one part. The owner may change it until the part is settled, and only their latest
  word is kept. The shop still has to record that it kept the part.
- An account may send 2,000 consents at once, yes or no, and then one a minute. Past that it gets 429
  `too_often`, unless it's withdrawing a yes.
- A repeated "no" takes effect each time, even under the same idempotency key.
- While memory is short, keeping a part gets 507 before any 404 or 409. A retry of a keep that was
  saved, under the same idempotency key, still gets its first reply.
- Returning, keeping or writing off a part is final. One that's put back in the watch is `returned`.
- Nothing happens by the passing of time, and silence is never consent. A watchmaker may close a
  repair as `abandoned`, under the same rule for parts, so it stays open while the shop holds any.
- What's been paid never holds up an estimate, an answer, closing, voiding a charge or voiding a refund,
  even if that leaves the owner overpaid. The exception is a move's refund, since its payment goes too.
- A refund may be for anything up to what's been paid, even if that leaves money owing.
- A payment or a refund is voided as a charge is: for good, with an explanation, and staying listed.
- Any watchmaker may void or refund a payment after the handover, even if that leaves money owing,
  since whoever finds a bad payment has to be able to record it.
- A credit moves whole or not at all, since moving a part unasked would leave a refund that the
  watchmaker thinks is dealt with. So none goes to an open repair with no accepted estimate.
- Moving a credit is refused with 404 if either repair doesn't exist, then 400 if they're the same one,
  and then `not_closed`, `no_credit`, `different_owner`, `record_full` or `overpayment`, in that order.
- A handover is refused with `not_closed`, `already_handed_over` or `balance_due`, in that order. A
  refund that's due doesn't hold it up. It can't be undone, and keeps the balance of that moment.
- A list's `customer` is matched as when opening a repair. An unknown name gives an empty list, and to a
  customer every name but their own is unknown. A filter that's left empty filters nothing.
- Accounts can't be deleted, since the record names them. Nobody can sign up under an email address.
- A token lasts 30 days, and an account has up to 20, so a further login ends the least recently used. A
  new password ends the account's other tokens.
- A run of wrong passwords for a name gets that address 429, even with the right one. Behind a proxy,
  everyone counts as one address until `STET_BEHIND_PROXY` is set.
- `/healthz` gives 200 even when the disk is full and nothing can be saved.
- Staff can't reset a customer's password, since they could then consent in that customer's name.
- Money is whole cents in the shop's one currency, up to 10,000,000,000 for a line, and from 1 to
  1,000,000,000,000 for a payment or a refund. Any tax is part of the price.
- A repair holds 50 estimates of 100 lines, 500 charges, 500 removed parts, and 200 payments and refunds
  together. Voided entries count. One that's full of payments can still have them voided, and be handed
  over.
- The name of a watch, an item, a part or whoever collects the watch has up to 200 bytes, and a note or
  an explanation 1,000.
- Such a name, or an explanation, needs a letter or a digit, of any script, that isn't a blank. Whether
  it makes sense isn't checked: "x" is taken.
