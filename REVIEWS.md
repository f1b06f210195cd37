# Reviews

## 2027-01-09, second review, at 218a433

**One bug was found.** This review looked where the one below didn't, all on the built server:
- Data saved by b0ba076 and by 55128f5, after a kill and after a clean stop, and then run on this version.
- Every way that a list edit can add data while memory is short, and a loan that runs out behind 322 that
  are stuck filling. It ended on time.
- A data folder that's removed, swapped or overwritten while in use, and a journal that can't grow.
  Overwriting got no error until the next start, which was refused. The others got 503 or 507 at once.
- Paging over odd identifiers and across an acknowledgement, and misspelled or repeated fields.
- One partner collecting on 500 connections, and on 1,000 that never read. Withdrawals weren't held up.
- Withdrawals from 12,000 loans (0.2 s), 40 small loans over a million consents (29 s), an import that
  removes 50,000 across 1,000 partners (24 s), and 25 million additions acknowledged at once (1.3 s).

### Bug: taking customers off `returns` uses up the memory that's kept for removals
**Input,** with `STET_MEMORY=256M`:
1. `buyers` has v0 to v1999 and c0 to c99999, and `returns` has c0 to c99999. All consent to acme for `ads`.
2. Lend `buyers` minus `returns` to acme in 20 campaigns, with a minimum of 1. Acme collects and
   acknowledges everything, so it holds the 2,000.
3. Send `{"remove":[…]}` to `/lists/returns/members` for c0 onward, 50 at a time, until one is refused, as
   a shop would when old returns stop counting. That only puts customers into the audience.
4. Send `{"add":[…]}` to the same route for 500 of those whom acme holds.

**The right answer:** step 3 gets 507 once memory is short, and step 4 gets 200 and makes its removals.
SPEC.md says that removals are never delayed. README.md says that data stops growing at that point, "and
the rest is kept for removals", and NOTES.md that "a write that only adds data gets 507". NOTES.md does
let removals use up the rest, but step 3 removes nobody from any loan: acme's `last_update` stays at 20.

**What it did:** a consent got 507 from about 31,000 customers on, but step 3 was accepted until about
59,000. Step 4 then got 507 on all 60 tries in a minute, and on all 20 after a restart, so those 500
stayed on loan. Acme was acknowledging everything throughout.
- With step 3 going one customer at a time, the same happened, and after the restart one of 20
  withdrawals got 507 too.
- With 500 at a time, step 4 got 507 until the restart. If step 3 was instead stopped as soon as a consent
  got 507, step 4 got 200.

### For the owner to decide
Each of these was seen, and README.md or NOTES.md allows it or doesn't say. The worst is first. All but the
second had `STET_MEMORY=256M`.

1. **One removal lets any number of additions past the memory check.** Edits that each added 499 buyers and
   removed one, as a shop's regular sync might, went on from 30,500 customers, when memory became short,
   to 52,500. The next got 507, with its removal. Should the additions in such an edit be refused?
2. **After a restore, a partner can be sent someone whose withdrawal was complete,** even if the README's
   steps are followed. The backup had an unacknowledged addition of ann. After the recall, and with her
   withdrawal entered again, acme was shown that addition, and then the `end` and the `clear`. Should a
   recall hide the additions before it? That would be an exception to rule 13.
3. **While memory is short, a customer who is still waiting can't be put on `returns`.** The edit got 507,
   since it removed nobody from a partner. It wasn't sent again, and once there was room the customer was
   lent. Should an edit that takes someone out of a loan's queue count as a removal?
4. **Customers who have left a loan take memory until it ends.** After 200,000 had passed through three
   loans, 10,000 at a time, adding one customer got 507. The list was empty, nobody was `sent` or `waiting`,
   and everything was acknowledged. Ending the loans cleared it. README.md's sizes don't mention this.

## 2027-01-09, at a52d972

**No bug was found.** All of this was tried on the built server:
- About 35 spellings of `after`, odd identifiers, times in the years 1 and 9999, malformed and deep
  formulas, stale cursors, repeated idempotency keys, strangers and other partners' keys.
- Batches at the edges of the minimum and of a reply, suspension, a loan that runs out while the server
  is down, and an `after` from before a restore.
- Two staff, twelve imports and three partners at once, each partner collecting ahead on two
  connections, with eight kills. No update changed, and every copy matched its permitted list.
- 1,000 partners, 1,000 open loans, and 12 million additions collected ahead and then acknowledged at
  once, which took 1.1 s.
- A second server on the same data, which was refused. With its journal cut in half, the server wouldn't
  start. With just the last change cut, it logged that and started without it.

### For the owner to decide
README.md or NOTES.md allows each of these. Each was seen, and could hurt someone. The worst is first,
and the first three had `STET_MEMORY=256M`.

1. **Once withdrawals use up the memory, a partner can't collect them.** With 400,000 customers sent and
   acknowledged, and the partner away, a withdrawal got 507 after about 164,000 of them. Every collection
   then got 507 for the 30 seconds that it was tried, though withdrawals were soon accepted again. So the
   partner couldn't acknowledge, which is what would free the memory. A restart let it collect. Should
   collecting always have room?
2. **An import can stop halfway, and leave customers on loan.** A list of 20,000, in three loans, was
   replaced by 280,000 others who consent. `apply` was accepted, and the import stuck at `applying`, even
   after a restart. About 7,400 who had left the list were still lent, cancelling got 409, and making a
   list got 507. SPEC.md says that removals are never delayed. Should such an import be refused, or go on
   with its removals?
3. **A partner who collects ahead can stop everyone's additions.** One collected 280,000 of 300,000
   without acknowledging. Its replies were then empty, with nothing to say that 20,000 still waited, and
   staff got 507 for a consent. Should there be a limit on how far ahead a partner may be?
4. **A misspelled withdrawal can be `complete`.** While any partner owed a `clear`, a withdrawal for
   `Ann` was `pending` and then `complete`, with `ann` still lent to another partner. That's just when
   lost withdrawals are being entered again. Should it end as `unmatched`?
5. **Between a restore and a recall, `complete` can be false.** Di was sent after the backup. After the
   restore, her withdrawal was `complete` at once, with no warning. Only the README's steps prevent it.
6. **The minimum doesn't stop one customer being singled out.** With a minimum of 3, a second campaign's
   batch had just one stand-in that was new to the partner. And one withdrawal gave each of two partners a
   removal of one, which lets them pair their stand-ins.
7. **Two things depend on the caller's care.** After a withdrawal with no `as_of`, a consent dated under a
   second later, as a shop's fast clock would date an earlier one, got the customer lent again. So did an
   import that still listed a customer who had been removed just before it was opened. Should `as_of` be
   required, and should an import say when its export was taken?

The open question in NOTES.md did no harm: after an `after` that skipped an unseen removal or `clear`,
acknowledging got 409 until the partner had collected it.
