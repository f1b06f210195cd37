# Notes

## Rules that must always hold
1. I'm only lent to a partner if I'm in the audience, and consent to that partner and that purpose.
2. When I withdraw, leave the audience or the loan ends, my removal is there for the partner at once.
3. I'm never sent in a batch below the minimum size, or to a partner who has fallen behind.
4. If we apply our updates in order, we have exactly our permitted list.
5. My withdrawal is only called complete when every partner that received me has acknowledged it.
6. No partner learns my real identifier, or the stand-in that another partner has for me.
7. A consent from before my withdrawal, or no newer than its `as_of`, never undoes it.
8. A partner can only acknowledge the updates that it was shown.
9. After a recall, my new withdrawal that covers that partner isn't called complete until it has
   acknowledged the `clear`.
10. I'm never sent to a partner, or removed from one, because of a mixture of an import's old and new
    lists.
11. An edit made to my place on a list after an import was opened is never undone by that import.
12. Collecting with `after` acknowledges nothing, and postpones no deadline.
13. An update that we haven't acknowledged is the same each time that we're shown it, with or without
    `after`. The one exception is rule 15.
14. However many customers were added, by whatever route, my removal still reaches the partner, and the
    partner can confirm it.
15. Once a partner is recalled, it's never shown me in an addition from before the recall.
16. A withdrawal that matched neither a consent nor a holder is never called complete.

## Other rules
- A partner's "permitted list" is everyone who is in the audience and consents, less those who still
  wait for a batch. Fewer than the minimum may wait until the loan ends, and are then never sent.
- A partner has "fallen behind" when its oldest unacknowledged update has been there for the time that
  was agreed with it, whether or not it has collected it.
- A partner has "received" a customer once a reply with that addition has been made, even if the reply
  is lost. A partner who asks again gets the same updates, so it can see an addition whose customer has
  since withdrawn, unless it has been recalled. The removal follows it. If the unacknowledged updates
  fill a reply, that removal is only shown once they're acknowledged, or left out by `after`.
- A reply whose `after` skips an update that was never shown doesn't count as collected. Its updates
  can only be acknowledged once they've been collected again, with none skipped.
- An `after` beyond the partner's newest update gets no updates, and no additions are numbered for it.
- A collection ignores everything in its body but `after`. A body that isn't a JSON object has none.
  An `after` of 1.0 counts as 1, and one of 2^63 or more gets 400.
- Removals go at once, however few they are. So one can single a customer out, and two partners who
  compare the removals that they got at one time can pair their stand-ins for that customer.
- Stand-ins belong to a partner, and not to a campaign, and a new key doesn't change them. So a second
  campaign's full batch can have just one that's new to the partner, which singles that customer out.
- Partners get nothing but stand-ins, and matching those to people happens outside this service. Staff
  can look up a customer's stand-in for each partner.
- Only a partner can confirm what a withdrawal awaits of it. If it has gone for good, the withdrawal
  stays `pending`, and its ended loans keep their memory. If it's then recalled, every later withdrawal
  stays `pending` too, unless it names another partner.
- Consent is opt-in, and names one partner and one purpose. It can be given again after a withdrawal,
  by an `as_of` that's at least a millisecond later than the withdrawal's `at`. A consent's `as_of`
  can't be in the future, so a withdrawal that's dated ahead blocks those that it covers until then.
- A consent keeps the latest `as_of` that it was given. A withdrawal is never dated before a consent
  that it ends, so its `at` can be ahead of a clock that was set back.
- A withdrawal's `completed_at` is its last acknowledgement, by the service's clock, so that can be
  before its `at`. If it's complete at once, the two are the same.
- A withdrawal is accepted for any customer, even an unknown one, and for any purpose. One that ends no
  consent, and finds no partner on record as holding the customer within its scope, is `pending` while
  it awaits a `clear`, and otherwise `unmatched`. It's still saved, and still blocks older consents.
  One that an earlier version saved while a `clear` was owed still ends as `complete`.
- A withdrawal also waits for earlier removals of that customer that haven't been acknowledged. Once
  it's complete it stays so, even if the customer consents again.
- Additions are numbered when the partner collects, so a customer who withdraws before then is never
  sent. The minimum applies to each loan separately, and is from 1 to 5,000.
- Nobody is sent from a loan while it's `filling`, since that goes in the order of real identifiers.
- An import changes its customers in a secret order that's new for each import, so how its removals
  are split into updates says nothing of their identifiers. The split is the same for every partner.
- An import that's `applying` can't be stopped. One that's `loading` never runs out, and keeps its lists
  `busy` until it's applied or cancelled.
- An import's `loaded` counts a customer even if an edit has overruled that. Its `added` and `removed`
  count only what the import itself changed.
- An acknowledged update is deleted, and isn't shown again.
- An acknowledgement of over 10,000 updates, or 500 while memory is short, is saved in parts, oldest
  first. If it's cut short, as by a crash, the earlier parts stay acknowledged, and it can be sent again.
- A partner's `idempotency-key` is ignored. Staff may send any number, and each takes some memory for
  a day.
- If a reply can't hold every update, its `last_update` says that there's more. While memory is short,
  it has at most 500 updates. Otherwise it has at most 50,000 that were already owed, which only
  additions from before a recall can reach. Any more might not fit in memory (rule 14).
- Each recall makes a new `clear`, with the usual deadline, even for a suspended partner. It changes no
  consent, and no withdrawal that's already saved.
- Looking a customer up shows only the holders that are on record, and not those who owe a `clear`.
- A suspension ends by itself when the late updates are acknowledged.
- Lists, audiences, partners, loans, imports and withdrawals are never deleted. An audience's formula, a
  partner's terms and a loan's end can't be edited, and a campaign's name is used once per partner.
- While memory is short, loans stop filling, no additions are sent, and a write that only adds data
  gets 507. Withdrawals, other removals, recalls and the ends of loans go on, unless they use up the
  rest. Even then partners can collect and acknowledge, which frees the updates' memory. Acknowledging
  a loan's end gives its memory back too.
- Memory is measured as a request arrives, so writes that are already under way when it runs short
  still go through.
- While memory is short, a list edit gets 507, and changes nothing, for any of three reasons:
  1. It has an `add`, and takes nobody back from a partner.
  2. It puts a customer into a loan without taking that same customer out of one. A customer who waits
     for a batch counts as in the loan.
  3. Memory is short by a few more megabytes, and the edit adds more than three places for each place in
     a loan that it takes away. Those are places in loans, on its list (less those that it removes), and
     in an import's record of edits. So one that takes a customer out of one loan and puts them into many
     may be refused. A withdrawal still works then.
- While memory is short, opening, loading and applying an import get 507, and cancelling works. An
  import gives its memory back just after it's `done` or `cancelled`.
- While memory is short, an import that's `applying` still changes the lists of each customer who is on
  loan, or who joins no list. So its `added` and `removed` can grow, and it finishes if it adds nothing.
  Its removals only pause if other removals use up the rest, until partners acknowledge those.
- The memory that an import's removals may need counts as used until it has made them. So applying a
  large one can make memory short for a few seconds.
- An import that's `loading` or `applying` remembers each customer whom an edit to its lists names, so
  even a removal that changes nothing takes some memory.
- All staff tokens have the same rights.
- A name has 1 to 64 lower-case letters, digits, hyphens or underscores. A customer's identifier has
  1 to 128 bytes, and is compared exactly.
- A formula names at most 20 lists, a partner has from a second to 366 days to acknowledge, and at
  most 1,000 loans are open.
- In a list edit or a grant of consent, each list of customers has at most 10,000, and so does the
  number of customers times the open loans that they affect. Past the latter, the reply is 413 and
  says how many would fit. A withdrawal is never refused for its size.
