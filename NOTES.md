# Notes

## Open questions
- **May one item cost more than its price, if the whole bill stays within the estimate?** The spec
  only limits the bill. The owner agreed to a price for each item, so this is refused too, and the
  shop has to send a revision.
- **What if a revision leaves out, or underprices, work that's already on the bill?** Accepting it
  would put the bill past the latest accepted estimate. So it can't be written, and if the work was
  recorded while it waited, it can't be accepted. The shop sends a new one.
- **How does a customer who has lost their password get back in?** Today they can't: staff who could
  reset a password could also consent in the customer's name. The shop can still return their parts
  and close the repair, and open another under a new account.
- **Who checks that an account is the watch's real owner?** The watchmaker does, at the counter. The
  service can't tell if they name an account of their own, or if a part that they record as returned
  or written off really was.

## Rules that must always hold
1. I'm never billed for work that's missing from the latest estimate that I accepted, and an
   estimate that I declined or haven't answered allows nothing.
2. My bill never goes past the latest estimate that I accepted.
3. Nobody but me can answer my estimates, or consent to the shop keeping my parts.
4. My repair isn't closed until every part taken out of my watch has been returned, kept with my
   consent, or written off with an explanation that I can read.
5. No other customer can see my repairs.
6. The record is never lost or rewritten: an estimate, my answer to it, a charge and a removed part
   all stay on it, and a closed repair doesn't change.
