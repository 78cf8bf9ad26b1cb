# Reviews
Both bugs below are fixed, and the owner has settled every question. README.md and NOTES.md say what
holds today.

## 2027-01-06, at a3b3afa
One bug, which takes a server that's nearly out of memory. None was found in moving a credit.

### Bug: on a nearly full server, a signed-out owner can't withdraw consent, but the shop can keep the part
**Input.** Start the built server with `STET_MEMORY=128M`.
1. Walt records a removed dial on Ann's repair. Ann consents to the shop keeping it, and logs out.
2. Walt opens repairs, each with an estimate of 100 items of 193 bytes, until an estimate is refused.
   That takes about 3,100.
3. He opens about 8,700 more, each with a watch's name of 200 bytes. They all get 201.
4. Ann wants her dial back, and sends `POST /login` with her right password.
5. Walt sends `POST /repairs/:id/parts/1/keep`.

**Right.** Ann can log in and withdraw her consent, or else the shop can't keep the dial either. Rule 7 in
NOTES.md says that she never has to wait to withdraw one. README.md allows that a request may fail for
lack of memory, but it also said that "consent can be withdrawn for as long as the shop could keep the part".

**What it did.** Her login gets 507, both before and after step 5, so she has no token to withdraw with.
Walt's request gets 200, and keeping a part is final. That happened on each of 16 tries, with 50 more
repairs opened between them, and likewise at `STET_MEMORY=256M`, after about twice as many repairs.
An owner who still has a token can withdraw. To find the point at which logins fail, log out after each
try: with 20 live tokens, Ann's logins went on working.

### For the owner to decide
Each of these was seen. None is counted as a bug, since it may be what you want.
- **Should half of a move be voidable by itself?** The ticket says so, but it makes or loses credit with no
  warning. Move 35000 from A to B, void only A's refund, and move again: Ann paid 40000, and her repairs
  show 75000 paid. Void only B's payment instead, and they show 5000 paid, with no refund due. Nor does
  "void both" always work. If the credit has since moved on from B to C, voiding A's refund gets 200, and
  then voiding B's payment gets 409 `over_refund`. That leaves 75000 too.
- **Should the part of a credit that fits move?** This is NOTES.md's open question. A credit of 35000 gets
  409 `overpayment` towards a closed repair that owes 34999, or an open one with no estimate. The
  watchmaker is then back to typing two entries, and nothing stops the second going to Bo's repair.
- **Should a repair with 200 payments still take a refund that's due?** The refund and a move both get 409
  `record_full`, so the only way to clear its credit is to void payments that were really made.
- **Is 20 tokens for an account enough?** NOTES.md says that a token lasts 30 days, but a 21st login ends
  an earlier token, which then gets 401. No page gives that limit.
- **Should a write-off need more than "x"?** That's taken as its explanation, and the repair then closes.

Two gaps follow from what you've already settled. A watchmaker can sign up as "carol" and accept an
estimate in that name. A watchmaker can also record a payment, hand the watch over and void the payment,
with no manager. README.md now gives both beside its proofs.

### What else was tried
All of it was on the built server, and behaved as it should.
- **Rules:** README.md's example; work under a waiting revision; an outdated estimate; closing with parts
  held; a flood of consents; strangers, other customers and staff deciding for the owner.
- **Odd input:** ids, numbers, repeated fields, idempotency keys, filters, blank characters, and odd names
  for customers and for managers who were then dismissed.
- **Races and crashes:** 3,200 tries at a move among 1,500 repairs, by 16 callers, retried under their keys
  through 8 kills. Each of the 152 that were taken left just one pair of entries, and no owner's total
  changed. Then 72 combinations of caller and filters each paged through the right repairs.
- **Size:** two repairs with the most estimates, charges, parts and payments, at the longest texts. Of 20
  moves at once between them, one was taken, in 0.2 s. Filling them left 2.9 GB of data, and the next start
  took 22 s.
- **Storage:** a second server on the same data, a linked or missing folder, data from before payments, and
  each file cut short, emptied, removed or altered. No loss went unreported. On a full server, a move is
  refused whole, and a dismissal still works.

## 2027-01-06, at d3a121a
A second look at the same code, where the review above didn't go. One more bug, which also takes a server
that's nearly out of memory. None was found on a server with room.

### Bug: on a nearly full server, a signed-in owner's withdrawal is refused, and the shop then keeps the part
The review above found that an owner with a token can still withdraw. On a large repair, she may not.

**Input.** Start the built server with `STET_MEMORY=128M`. Send one request at a time, with no keys.
1. On Ann's repair, Walt writes 4 estimates, each of 100 items of 200 bytes, and records 300 removed parts,
   each "dial". Ann consents to the shop keeping each one, and stays signed in.
2. Walt opens repairs for Bo, each with a watch's name of 200 bytes and one such estimate, until a request
   is refused. That takes about 3,000.
3. For each part in turn, Walt tries to open 50 more repairs, with no estimate. Ann then sends
   `shop_may_keep: false` for that part, and Walt sends its `keep`.

**Right.** No `keep` succeeds: either her withdrawal is recorded, or there's no room for his request either.
Rule 7 in NOTES.md says that she never has to wait to withdraw. README.md allows that a request may fail for
lack of memory, but says that "an owner who's already signed in can withdraw consent for as long as the shop
could keep the part".

**What it did.** After 200 to 250 parts, some withdrawals get 507 `memory` and the `keep` that follows gets 200.
Those parts are `kept` after a restart, which is final. It happened in each of 6 runs, to 3 to 12 parts.
In two of those runs Ann tried up to five times running, and still lost 3 parts in each.

It only happens while memory is at the edge for a repair of that size. Past that, both requests are refused.
It was also seen at `STET_MEMORY=256M` with 20 estimates, but not at 128M with 3 or fewer.

### For the owner to decide
Each of these was seen. None is counted as a bug.
- **Should an acceptance that comes with a condition be refused?** Ann accepts Service and Polish with the
  body `{"note":"Service only. Do not polish."}`. It gets 200, her words are dropped, and Polish can be
  charged. Even `{"accept":false}` accepts. `/decline`, `/return` and `/keep` drop a note too. README.md
  gives those routes no body, but a consent, an estimate or a payment with an unknown field gets 400.
- **How should a wrong charge be put right after closing?** Ann pays 40000 for work that turns out not to have
  been done. Even a manager's void gets 409 `closed`. Refunding her leaves her shown as owing 40000, in
  `waiting=payment` for good, and it then takes a manager to hand her watch over.
- **Should the shop be able to keep an owner from logging in?** While wrong passwords for "ann" were sent at
  about 10 a second, 17 of her 18 right ones from the same address got 429, and Walt's `keep` got 200. From
  another address she got in. That's the server library's way of holding off guessers. But its manual says
  that everyone behind a proxy counts as one address until `STET_BEHIND_PROXY` is set. This service needs a
  proxy for HTTPS, and README.md doesn't name that setting.
- **Should work go on at the old price while a lower one waits?** Ann accepted Service at 40000, and is
  offered 30000. Walt charges 40000 before she answers, and her acceptance gets 409 `bill_not_covered`.
- **Should a write-off get round an owner's "no"?** After she refuses consent, `keep` gets 409. A write-off
  with "Kept for our stock" gets 200, with no manager, and the repair closes.
- **Should a repair close with a new part billed, and no original on the record?** It does, with no warning.
  The forgotten original then can't be recorded, since that gets 409 `closed`.
- **Should `/healthz` say when nothing can be saved?** On a full disk it gives 200 while changes get 507.
  Also, on a server that's nearly out of memory, reading a repair with 50 long estimates gets 503.

### What else was tried
All of it behaved as it should. The clock and the full disk were simulated, and the rest was on built servers.
- **Releases:** data from d151a5d with two managers, a key, and an item that's no longer allowed; going back
  to 826326c, closing a repair there, and coming forward again. Both refuse to start once there's a payment.
- **Access that ends during a request:** a dismissal, a demotion, a logout and a new password, each while
  the request's body was half sent. Each request was refused.
- **Keys:** one key on two repairs and from two callers; a repeat after a new token, a new password, a
  dismissal and a reappointment; keys on sign-up and login. An old "yes" repeated after a "no" gets its first
  reply again, but the "no" stands.
- **Input and secrets:** form bodies, unknown fields, wrong methods, control characters, and passwords that
  differ only late or after a NUL. No password or token that was looked for is in the log or the data.
- **Load:** 2,100 consents by 100 callers on a repair of over 1 MB, of which 2,000 were taken. Others'
  requests took under 0.1 s meanwhile.
- **A full server:** killed and restarted, it still listed all 6,803 repairs, and took a new manager. With half
  the memory it refused to start, and said why.
- **Clock and disk:** a withdrawal after the clock went back, and a repair left for 4,000 days. A full disk
  refuses both a withdrawal and a `keep`, and takes the withdrawal once there's room.
