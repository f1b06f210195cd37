# Notes

README.md explains the words that are used here, and says what checks each numbered rule.

## Rules that must always hold
1. I'm only lent to a partner if I'm in the audience, and consent to that partner and that purpose.
2. When I withdraw, leave the audience or the loan ends, my removal is there for the partner at once.
3. I'm never sent in a batch below the minimum size, or to a partner who has fallen behind.
4. If we apply our updates in order, we have exactly our permitted list.
5. My withdrawal is only called complete if it matched a consent or a holder, and every partner that
   received me has acknowledged it. If it's made after a recall, and covers that partner, the partner
   has to have acknowledged the `clear` too.
6. No partner learns my real identifier, or the stand-in that another partner has for me.
7. A consent from before my withdrawal, or no newer than its `as_of`, never undoes it.
8. A partner can only acknowledge the updates that it was shown.
9. I'm never sent to a partner, or removed from one, because of a mixture of an import's old and new
   lists.
10. An edit made to my place on a list after an import was opened is never undone by that import.
11. Collecting with `after` acknowledges nothing, and postpones no deadline.
12. An update that we haven't acknowledged is the same each time that we're shown it, with or without
    `after`, except that once we're recalled, we're never shown anyone in an addition from before that.
13. However many customers were added, by whatever route, my removal still reaches the partner, and the
    partner can confirm it. So while memory is short, whatever only adds data is refused or waits.
    "Memory" in README.md says exactly what, and gives the three reasons for refusing a list edit.

## Other rules

### Consents and withdrawals
- Consent is opt-in, and keeps the latest `as_of` that it was given, which can't be in the future. It can
  be given again after a withdrawal, by an `as_of` that's at least a millisecond later than the
  withdrawal's `at`. So a withdrawal that's dated ahead blocks those that it covers until then.
- A withdrawal is never dated before a consent that it ends, so its `at` can be ahead of a clock that
  was set back. Its `completed_at` is its last acknowledgement, by the service's clock, so that can be
  before its `at`. If it's complete at once, the two are the same.
- A withdrawal is accepted for any customer, even an unknown one, and for any purpose. Even one that's
  `unmatched` is saved, and blocks older consents. One that an earlier version saved while a `clear` was
  owed ends as `complete`, though it may have matched nothing.
- A withdrawal also waits for earlier removals of that customer that haven't been acknowledged. Once
  it's complete it stays so, even if the customer consents again.
- Only a partner can confirm what a withdrawal awaits of it, or the end of its loan. If it has gone for
  good, the withdrawal stays `pending`, and the loan stays `ending`.

### Updates
- Additions are numbered when the partner collects, so a customer who withdraws before then is never
  sent. Nobody is sent from a loan while it's `filling`, since that goes in the order of real identifiers.
- The minimum applies to each loan separately. Fewer than the minimum may wait until the loan ends, and
  are then never sent.
- A partner has "received" a customer once a reply with that addition has been made, even if the reply
  is lost. By rule 12, it can then be shown that addition again after the customer has withdrawn. The
  removal follows it. If the unacknowledged updates fill a reply, that removal is only shown once
  they're acknowledged, or left out by `after`.
- A reply whose `after` skips an update that was never shown doesn't count as collected, so its updates
  have to be collected again, with none skipped. An `after` beyond the partner's newest update gets no
  updates, and no additions are numbered for it.
- A collection ignores everything in its body but `after`. A body that isn't a JSON object has none.
  An `after` of 1.0 counts as 1, and one of 2^63 or more gets 400.
- An acknowledged update is deleted. An acknowledgement of over 10,000 updates is saved in parts, oldest
  first. If it's cut short, as by a crash, the earlier parts stay acknowledged, and it can be sent again.
- Each recall makes a new `clear`, with the usual deadline, even for a suspended partner.
- A partner's `idempotency-key` is ignored.

### What partners can work out
- The minimum doesn't stop a customer from being singled out. Removals go at once, however few they
  are, so two partners who compare those that they got at one time can pair their stand-ins for that
  customer. And stand-ins belong to a partner, whatever its campaign or key, so a second campaign's full
  batch can have just one that's new to it.
- An import changes its customers in a secret order that's new for each import, so how its removals
  are split into updates says nothing of their identifiers. The split is the same for every partner.

### Imports
- An import that's `applying` can't be stopped. One that's `loading` never runs out.
- An import's `loaded` counts a customer even if an edit has overruled that. Its `added` and `removed`
  count only what the import itself changed.

### Limits
- All staff tokens have the same rights.
- Lists, audiences, partners, loans, imports and withdrawals are never deleted. An audience's formula, a
  partner's terms and a loan's end can't be edited, and a campaign's name is used once per partner.
- A name has 1 to 64 lower-case letters, digits, hyphens or underscores. A customer's identifier has
  1 to 128 bytes, and is compared exactly.
- A partner's minimum is from 1 to 5,000, and it has from a second to 366 days to acknowledge. A formula
  names at most 20 lists, and at most 1,000 loans are open.
- In a list edit or a grant of consent, each list of customers has at most 10,000, and so does the
  number of customers times the open loans that they affect. Past the latter, the reply is 413 and
  says how many would fit. A withdrawal is never refused for its size.
