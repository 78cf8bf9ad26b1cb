# Reviews

## 2027-01-06, at a3b3afa
One bug, which takes a server that's nearly out of memory. None was found in moving a credit.

### Bug: on a nearly full server, a signed-out owner can't withdraw consent, but the shop can keep the part
**Input.** Start the built server with `STET_MEMORY=128M`.
1. Walt records a removed dial on Ann's repair. Ann consents to the shop keeping it, and logs out.
2. Walt opens repairs, each with an estimate of 100 items of 193 bytes, until an estimate is refused.
   That takes about 3,100.
3. He opens about 8,700 more, each with a watch's name of 200 bytes. They all get 201.
4. Ann wants her dial back, and sends `POST /login` with her right password.
5. Walt sends `POST /repairs/:id/parts/1/keep`.

**Right.** Ann can log in and withdraw her consent, or else the shop can't keep the dial either. Rule 7 in
NOTES.md says that she never has to wait to withdraw one. README.md allows that a request may fail for
lack of memory, but it also said that "consent can be withdrawn for as long as the shop could keep the part".

**What it did.** Her login gets 507, both before and after step 5, so she has no token to withdraw with.
Walt's request gets 200, and keeping a part is final. That happened on each of 16 tries, with 50 more
repairs opened between them, and likewise at `STET_MEMORY=256M`, after about twice as many repairs.
An owner who still has a token can withdraw. To find the point at which logins fail, log out after each
try: with 20 live tokens, Ann's logins went on working.

### For the owner to decide
Each of these was seen. None is counted as a bug, since it may be what you want.
- **Should half of a move be voidable by itself?** The ticket says so, but it makes or loses credit with no
  warning. Move 35000 from A to B, void only A's refund, and move again: Ann paid 40000, and her repairs
  show 75000 paid. Void only B's payment instead, and they show 5000 paid, with no refund due. Nor does
  "void both" always work. If the credit has since moved on from B to C, voiding A's refund gets 200, and
  then voiding B's payment gets 409 `over_refund`. That leaves 75000 too.
- **Should the part of a credit that fits move?** This is NOTES.md's open question. A credit of 35000 gets
  409 `overpayment` towards a closed repair that owes 34999, or an open one with no estimate. The
  watchmaker is then back to typing two entries, and nothing stops the second going to Bo's repair.
- **Should a repair with 200 payments still take a refund that's due?** The refund and a move both get 409
  `record_full`, so the only way to clear its credit is to void payments that were really made.
- **Is 20 tokens for an account enough?** NOTES.md says that a token lasts 30 days, but a 21st login ends
  an earlier token, which then gets 401. No page gives that limit.
- **Should a write-off need more than "x"?** That's taken as its explanation, and the repair then closes.

Two gaps follow from what you've already settled. A watchmaker can sign up as "carol" and accept an
estimate in that name. A watchmaker can also record a payment, hand the watch over and void the payment,
with no manager. README.md now gives both beside its proofs.

### What else was tried
All of it was on the built server, and behaved as it should.
- **Rules:** README.md's example; work under a waiting revision; an outdated estimate; closing with parts
  held; a flood of consents; strangers, other customers and staff deciding for the owner.
- **Odd input:** ids, numbers, repeated fields, idempotency keys, filters, blank characters, and odd names
  for customers and for managers who were then dismissed.
- **Races and crashes:** 3,200 tries at a move among 1,500 repairs, by 16 callers, retried under their keys
  through 8 kills. Each of the 152 that were taken left just one pair of entries, and no owner's total
  changed. Then 72 combinations of caller and filters each paged through the right repairs.
- **Size:** two repairs with the most estimates, charges, parts and payments, at the longest texts. Of 20
  moves at once between them, one was taken, in 0.2 s. Filling them left 2.9 GB of data, and the next start
  took 22 s.
- **Storage:** a second server on the same data, a linked or missing folder, data from before payments, and
  each file cut short, emptied, removed or altered. No loss went unreported. On a full server, a move is
  refused whole, and a dismissal still works.
