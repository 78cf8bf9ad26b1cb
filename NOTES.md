# Notes

## Open questions
- **May one item cost more than its price, if the whole bill stays within the estimate?** The spec
  only limits the bill. The owner agreed to a price for each item, so this is refused too, and the
  shop has to send a revision. The other reading would allow it.
- **What if a revision leaves out, or underprices, work that's already on the bill?** Accepting it
  would put the bill past the latest accepted estimate. So it can't be written, and if the work was
  recorded while it waited, it can't be accepted. The shop sends a new one. So a discount on work
  that's done takes voiding the charge, and recording a lower one.
- **How does a customer who has lost their password get back in?** Today they can't: staff who could
  reset a password could also consent in the customer's name. The shop can still return their parts
  and close the repair, and open another under a new account.
- **Who checks that an account is the watch's real owner?** The watchmaker does, at the counter. The
  service can't tell if they name an account of their own, or if a part that they record as returned
  or written off really was. Names can look alike, such as "ann" with a Latin or a Cyrillic "a", and
  the record shows only names. Should they be limited to one script, or should the owner claim a repair
  with a code that they're given at the counter?
- **What if a repair is opened for the wrong account?** It can be closed, but not moved or hidden, so
  that account can read it for good. The alternative is to let the shop withdraw a blank one.
- **Should the record keep a consent that was later changed?** Only the owner's latest word on a part
  is kept, so it doesn't show that they once agreed. Answers to estimates are all kept.
- **Is 500 removed parts enough for one repair?** The 501st is refused, and doesn't stop the repair
  from closing. A grand complication has more, if the shop lists each one that it takes out and puts
  back. It would need a second repair, or a higher limit.

## Rules that must always hold
1. I'm never billed for work that's missing from the latest estimate that I accepted, and an
   estimate that I declined or haven't answered allows nothing.
2. My bill never goes past the latest estimate that I accepted.
3. Nobody but me can answer my estimates, or consent to the shop keeping my parts.
4. My repair isn't closed until every part taken out of my watch has been returned, kept with my
   consent, or written off with an explanation that I can read.
5. No other customer can see my repairs.
6. The record is never lost or rewritten: an estimate, my answer to it, a charge and a removed part
   all stay on it, and a closed repair doesn't change.
7. A valid answer or consent of mine is never refused, and is recorded and shown as I gave it. After a
   flood of consents I may have to wait (below), but never to withdraw one.
8. Only a watchmaker opens a repair or records the shop's side of it.
9. Each entry says who made it, and when.
10. A manager who has been dismissed can do nothing that a customer can't, unless a manager appoints
    them as a watchmaker.
11. Nobody can dismiss or demote the manager who was added last, so the shop always has one.
12. No request makes anyone a manager, and a change of managers changes no repair.

## Other rules
- A manager may dismiss any manager who was added before them, or make them a plain watchmaker.
  Changing their own standing, or a later manager's, gets 403 `outranked`.
- A change of standing applies from that person's next request, with the tokens that they have. They
  keep their account, their password and their own repairs, and their past entries still name them.
- Only the settings at a start add a manager, and only under a name that no account has. That dismisses
  nobody. A start under an existing account's name changes nobody's standing or password.
- Managers from the first releases, which kept no order, count as added at the same time. None of them
  can dismiss another, and any later one can dismiss them all.
- A login's `role` is 0 for a customer, 1 for a watchmaker, and any higher number for a manager.
- Every watchmaker sees and may work on every repair.
- A watchmaker may own a repair, and then answers for it as any owner does.
- Someone else's repair gets 404, as if it didn't exist.
- A revision is a whole estimate, and replaces the accepted one only when it's accepted. Until then,
  and if it's declined, work goes on under the accepted one.
- Only the newest estimate can be answered, and an answer is final. An unanswered one shows as
  `awaiting_answer`, `superseded` (by a newer one), `outdated` (it no longer covers the bill, and
  can only be declined) or `lapsed` (the repair closed).
- Work names its item by the estimate's exact words, so an estimate can't list an item twice. An item
  may be charged in several entries, for less than its price, or not at all.
- Voiding takes a charge off the bill for good. It needs an explanation, and stays on the record.
- A removed part can be recorded without an accepted estimate, as when a watch is opened to inspect it.
- Consent is for one part. The owner may change it until the part is settled, and only their latest
  word is kept. The shop still has to record that it kept the part.
- An account may send 2,000 consents at once, yes or no, and then one a minute. Past that it gets 429
  `too_often`, unless it's withdrawing a yes.
- Returning, keeping or writing off a part is final. One that's put back in the watch is `returned`.
- Nothing happens by the passing of time, and silence is never consent. A watchmaker may close a
  repair as `abandoned`, under the same rule for parts, so it stays open while the shop holds any.
- Accounts can't be deleted, since the record names them. Nobody can sign up under an email address.
- A token lasts 30 days. A new password ends the account's other tokens.
- Money is whole cents in the shop's one currency, up to 10,000,000,000 for a line. Any tax is part
  of the price.
- A repair holds 50 estimates of 100 lines, 500 charges (voided ones too) and 500 parts. The name of
  a watch, an item or a part has up to 200 bytes, and a note or an explanation 1,000.
- Such a name, or an explanation, needs a letter or a digit, of any script, that isn't a blank. Whether
  it makes sense isn't checked: "x" is taken.
