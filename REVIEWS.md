# Reviews

## 2027-01-09, at a52d972

**No bug was found.** All of this was tried on the built server:
- About 35 spellings of `after`, odd identifiers, times in the years 1 and 9999, malformed and deep
  formulas, stale cursors, repeated idempotency keys, strangers and other partners' keys.
- Batches at the edges of the minimum and of a reply, suspension, a loan that runs out while the server
  is down, and an `after` from before a restore.
- Two staff, twelve imports and three partners at once, each partner collecting ahead on two
  connections, with eight kills. No update changed, and every copy matched its permitted list.
- 1,000 partners, 1,000 open loans, and 12 million additions collected ahead and then acknowledged at
  once, which took 1.1 s.
- A second server on the same data, which was refused. With its journal cut in half, the server wouldn't
  start. With just the last change cut, it logged that and started without it.

### For the owner to decide
README.md or NOTES.md allows each of these. Each was seen, and could hurt someone. The worst is first,
and the first three had `STET_MEMORY=256M`.

1. **Once withdrawals use up the memory, a partner can't collect them.** With 400,000 customers sent and
   acknowledged, and the partner away, a withdrawal got 507 after about 164,000 of them. Every collection
   then got 507 for the 30 seconds that it was tried, though withdrawals were soon accepted again. So the
   partner couldn't acknowledge, which is what would free the memory. A restart let it collect. Should
   collecting always have room?
2. **An import can stop halfway, and leave customers on loan.** A list of 20,000, in three loans, was
   replaced by 280,000 others who consent. `apply` was accepted, and the import stuck at `applying`, even
   after a restart. About 7,400 who had left the list were still lent, cancelling got 409, and making a
   list got 507. SPEC.md says that removals are never delayed. Should such an import be refused, or go on
   with its removals?
3. **A partner who collects ahead can stop everyone's additions.** One collected 280,000 of 300,000
   without acknowledging. Its replies were then empty, with nothing to say that 20,000 still waited, and
   staff got 507 for a consent. Should there be a limit on how far ahead a partner may be?
4. **A misspelled withdrawal can be `complete`.** While any partner owed a `clear`, a withdrawal for
   `Ann` was `pending` and then `complete`, with `ann` still lent to another partner. That's just when
   lost withdrawals are being entered again. Should it end as `unmatched`?
5. **Between a restore and a recall, `complete` can be false.** Di was sent after the backup. After the
   restore, her withdrawal was `complete` at once, with no warning. Only the README's steps prevent it.
6. **The minimum doesn't stop one customer being singled out.** With a minimum of 3, a second campaign's
   batch had just one stand-in that was new to the partner. And one withdrawal gave each of two partners a
   removal of one, which lets them pair their stand-ins.
7. **Two things depend on the caller's care.** After a withdrawal with no `as_of`, a consent dated under a
   second later, as a shop's fast clock would date an earlier one, got the customer lent again. So did an
   import that still listed a customer who had been removed just before it was opened. Should `as_of` be
   required, and should an import say when its export was taken?

The open question in NOTES.md did no harm: after an `after` that skipped an unseen removal or `clear`,
acknowledging got 409 until the partner had collected it.
