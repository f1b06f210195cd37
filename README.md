# Audiences on Loan

This is an HTTP service for a retailer who lends lists of customers to advertising partners. It only
lends a customer who has consented, and it never tells a partner who they are. When a customer
withdraws, it tells each partner that has them to drop them, and tracks that until all have confirmed it.

SPEC.md is the owner's brief. NOTES.md has the rules that must always hold, and the finer rules that
this page leaves out. [How we know](#how-we-know) says what's proved and what's only tested.

## The words that it uses

- The retailer's **staff** keep **lists** of customers, such as recent buyers. They also record each
  customer's **consent**, which is to one partner for one purpose, and each **withdrawal** of consent.
- An **audience** is a formula over lists, such as buyers minus those who returned an order. It follows
  the lists as they change.
- A **loan** lends one audience to one partner, for one campaign and purpose, until a set time. It only
  takes in those who consent to that partner and purpose.
- A **stand-in** is the identifier that a partner gets in place of a customer's real one. Each partner
  gets different ones. Matching them to people happens outside this service, and staff can look them up.
- An **update** is a numbered message that tells a partner to add some stand-ins to a campaign, or to
  drop some. The partner **collects** its updates, applies them in order, and then **acknowledges** them.
- A removal goes at once, but additions wait for a **batch** of the partner's minimum size. A campaign's
  **permitted list** is what the partner should have: everyone in the loan, less those who still wait.
- A partner has **fallen behind** when its oldest unacknowledged update has been there for the time that
  was agreed with it, even if it hasn't collected it. It's then **suspended**, and gets removals but no
  additions, until it acknowledges the late updates.
- A **recall** takes everyone back from a partner. It ends the partner's loans, and then sends an update
  called a **clear**, which says to drop everyone.

## Running it

    stet build
    STAFF_TOKENS=mia:replace-with-a-long-secret tmp/main

`STAFF_TOKENS` lists the staff's `name:token` pairs, with commas between them. The service listens on
`HOST` and `PORT` (127.0.0.1:8080), and saves its data in the folder `DATA` (data). It keeps all of that
in memory too, so read [Memory](#memory) before you give it real lists.

## A first loan

The three examples on this page run one after another, in one bash session, against a service that has
just been started as above with no data. This one lends the buyers who haven't returned an order to a
partner called acme, and then follows a withdrawal until acme has confirmed it.

    call() { curl -s "127.0.0.1:8080$2" -H "Authorization: Bearer $1" ${3:+--json "$3"}; echo; }
    staff=replace-with-a-long-secret

    call $staff /lists '{"name":"buyers"}'
    call $staff /lists '{"name":"returns"}'
    call $staff /lists/buyers/members '{"add":["ann","bo","cy"]}'
    call $staff /lists/returns/members '{"add":["cy"]}'
    call $staff /audiences '{"name":"keepers","formula":{"difference":[{"list":"buyers"},{"list":"returns"}]}}'
    acme=$(call $staff /partners '{"name":"acme","min_batch":2,"acknowledge_within_seconds":86400}' | sed 's/.*"key":"\([^"]*\)".*/\1/')
    call $staff /consents '{"partner":"acme","purpose":"ads","as_of":"2027-01-01T00:00:00Z","customers":["ann","bo","cy"]}'
    call $staff /partners/acme/loans '{"campaign":"spring","audience":"keepers","purpose":"ads","ends_at":"2099-01-01T00:00:00Z"}'

    call $acme /feed/collect '{}'                    # Update 1 adds the stand-ins of ann and bo.
    call $acme /feed/acknowledge '{"through":1}'
    call $staff /withdrawals '{"customer":"ann"}'    # It's pending.
    call $acme /feed/collect '{}'                    # Update 2 removes ann's.
    call $acme /feed/acknowledge '{"through":2}'
    call $staff /withdrawals                         # It's complete.

## Collecting a large loan

A reply has up to 10,000 stand-ins. A partner can get the next one before it has applied and
acknowledged the last, by passing the `number` of the last update in it as `after`. It mustn't pass the
reply's `last_update`, which may be further on. First, staff lend 25,000 visitors to a second partner:

    call $staff /lists '{"name":"visitors"}'
    call $staff /audiences '{"name":"visitors","formula":{"list":"visitors"}}'
    bolt=$(call $staff /partners '{"name":"bolt","min_batch":1000,"acknowledge_within_seconds":86400}' | sed 's/.*"key":"\([^"]*\)".*/\1/')
    for first in 1 5001 10001 15001 20001; do
      ids=$(seq -f '"v%g"' $first $((first + 4999)) | paste -sd, -)
      call $staff /lists/visitors/members '{"add":['$ids']}'
      call $staff /consents '{"partner":"bolt","purpose":"ads","as_of":"2027-01-01T00:00:00Z","customers":['$ids']}'
    done
    call $staff /partners/bolt/loans '{"campaign":"summer","audience":"visitors","purpose":"ads","ends_at":"2099-01-01T00:00:00Z"}'
    until call $staff /partners/bolt/loans/summer | grep '"active"'; do sleep 1; done

Then bolt collects them. The replies are long, so `cut` shows just the start of each.

    call $bolt /feed/collect '{}' | cut -c-100             # Update 1 adds 10,000.
    call $bolt /feed/collect '{"after":1}' | cut -c-100    # Update 2 adds 10,000 more.
    call $bolt /feed/collect '{"after":2}' | cut -c-100    # Update 3 adds the last 5,000.
    call $bolt /feed/collect '{"after":3}'                 # There are no updates.

    # Bolt keeps asking while it applies those, since someone may withdraw meanwhile.
    call $staff /withdrawals '{"customer":"v1"}'
    call $bolt /feed/collect '{"after":3}'                 # Update 4 removes that customer.
    call $bolt /feed/acknowledge '{"through":4}'           # This confirms all four.

Collecting acknowledges nothing. Each update's deadline runs from when it was made, so if you're a
partner, only collect as far ahead as you can apply in time.

**Leave `after` out whenever you've nothing left to acknowledge,** and also if `last_update` is below
your `after`, or an acknowledgement gets 409, `not_collected`. An `after` can skip an update that you
were never shown, such as the `clear` that follows a restored backup, and you can't acknowledge past that
until you've collected it. Once you're shown a `clear`, apply it before you acknowledge anything more.

## A night's import

An import replaces several lists together, with an export from the retailer's own systems. **Open it
before you take the export.** An ordinary edit that's made after it was opened wins over it, for that
customer on that list, even if the edit changed nothing. One that's made between an earlier export and
the opening would be undone.

    call $staff /imports '{"name":"night-2027-01-09","lists":["buyers","returns"]}'

    # Now take the export, and load it, up to 10,000 customers at a time.
    call $staff /imports/night-2027-01-09/customers '{"list":"buyers","customers":["bo","di"]}'
    call $staff /imports/night-2027-01-09/customers '{"list":"buyers","customers":["di","ed"]}'
    call $staff /imports/night-2027-01-09/customers '{"list":"returns","customers":["ed"]}'

    # Take the sizes from the export, and not from the replies, so that a lost piece is noticed.
    call $staff /imports/night-2027-01-09/apply '{"sizes":{"buyers":3,"returns":1}}'
    until call $staff /imports/night-2027-01-09 | grep '"done"'; do sleep 1; done
    call $staff /lists/buyers/members                # They're now bo, di and ed.

Nothing changes until it's applied. It then finishes by itself, even after a crash. Each customer
changes on all of its lists at once, and their removals go at that moment. Loans whose audiences name
any of its lists get no additions until it's `done`. Changing a quarter of 200,000 buyers and their
returns, for three partners, took about 12 seconds. A large import can be refused, or have to wait, for
lack of [memory](#imports-and-memory).

## Routes for staff

| Route | What it does |
|-|-|
| `POST /lists`, `GET /lists` | Makes a list with a `name`, or shows them all |
| `POST /lists/:name/members`, `GET` the same | Takes customers to `add` and to `remove`, or shows them |
| `POST /imports` | Opens one with a new `name`, for 1 to 20 `lists`. If one of those is in another that's `loading` or `applying`, the reply is 409, `busy` |
| `POST /imports/:name/customers` | Loads up to 10,000 `customers` for one `list` of it. Calls add up, and a repeated customer counts once |
| `POST /imports/:name/apply` | Replaces its lists, if `sizes` gives how many were loaded for each. Otherwise the reply is 409, `wrong_size`. A size of 0 empties a list. It gets 507 if there's no room for its removals |
| `POST /imports/:name/cancel` | Drops what was loaded. This and the two above get 409, `not_loading`, unless it's `loading` |
| `GET /imports`, `GET /imports/:name` | Shows whether it's `loading`, `applying`, `done` or `cancelled`, and for each list how many were `loaded`, `added` and `removed` |
| `POST /audiences`, `GET /audiences` | Defines one with a `name` and a `formula`, which is `{"list":name}`, or a `union`, an `intersection` or a `difference` of formulas |
| `POST /partners` | Registers one with a `name`, `min_batch` and `acknowledge_within_seconds`, and shows its `key` once |
| `POST /partners/:name/key` | Replaces its key |
| `GET /partners`, `GET /partners/:name` | Shows how far it has acknowledged, its deadline, and whether it's suspended |
| `POST /partners/:name/recall` | Ends each of its open loans, and then sends it a `clear`. The reply is that of `GET /partners/:name` |
| `POST /consents` | Records that `customers` consented to a `partner` and `purpose`, `as_of` a time. Any who have withdrawn since are skipped, and listed in `withdrawn_since` |
| `POST /partners/:name/loans` | Lends an `audience` for a `campaign` and `purpose`, until `ends_at` |
| `GET /partners/:name/loans`, `…/loans/:campaign` | Shows how many are `waiting` and `sent`, and whether it's `filling`, `active`, `ending` or, once that's acknowledged, `ended` |
| `POST /partners/:name/loans/:campaign/end` | Ends it now |
| `POST /withdrawals` | Withdraws all of a `customer`'s consents, or just those for a `partner`, a `purpose` or both. It may have an `as_of`, which is when they withdrew |
| `GET /withdrawals`, `GET /withdrawals/:id` | Shows whether it's `pending` or `complete`, and when each partner acknowledged it. If it ended no consent and found no holder, it's `unmatched` in place of `complete`, so check its spelling |
| `GET /partners/:name/withdrawals` | Shows those that this partner has yet to confirm |
| `GET /customers?id=`, `GET /customers/:id` | Shows their consents and withdrawals, and who is on record as still holding them, under which stand-in. That leaves out a partner who only owes a `clear`. Only the first takes every identifier, such as `..` or one with a tab |

Give a withdrawal an `as_of` from the clock that dates your consents. Its `at` is then at least that
late, and no consent as of `at` or earlier can undo it. Whatever its `as_of`, it ends every consent
that it covers, and its removals go at once. An `as_of` more than 24 hours ahead gets 400, and
nothing is saved. Without `as_of`, the service's clock is trusted: if that's slow, a consent from just
before the withdrawal that arrives after it counts as newer.

## Routes for partners

| Route | What it does |
|-|-|
| `POST /feed/collect` | Returns the oldest unacknowledged `updates`, with up to 10,000 stand-ins in all. If the reply's `last_update` is beyond them, there are more. It may have an `after`, and then leaves out those up to that number. An `after` that's negative or isn't a whole number gets 400. Each update has a `number`, `campaign`, `purpose`, `stand_ins` and a `kind`: `add`, `remove`, `end`, which removes everyone in that campaign, or `clear` (below) |
| `POST /feed/acknowledge` | Confirms that every update `through` this number has been applied |
| `GET /feed` | Shows the partner's terms, its deadline, and whether it's suspended |
| `GET /feed/campaigns/:campaign` | Shows the permitted list as of `last_update`, to check or rebuild a copy. Afterward, apply the updates that follow the first page's `last_update` |

A partner collects, applies and acknowledges until a reply has no updates, and does that again more
often than its deadline.

A `clear` has a null `campaign` and `purpose`, and no stand-ins. It means: drop everyone, in every
campaign, even one that the service no longer knows. **Apply a `clear` whatever its number, and count
on from there,** since numbers are used again after a backup is restored. For the same reason,
acknowledge the last number in the reply that you've just handled, and not the highest that you've seen.

After a recall, each earlier `add` that you haven't acknowledged is shown with empty `stand_ins`, and
takes none of the reply's space. The rest of it stays, and so does its deadline. You still count as
holding those customers until you acknowledge their removal or their loan's `end`. So a `remove` before
the `clear` may name someone whom you don't have.

A route that lists rows shows 100 at a time. It takes `?limit=`, from 1 to 1,000, and `?from=`, which is
the previous page's `next`. An error is `{"error":code,"message":text}`. A write by staff may carry an
`idempotency-key` header, and then a repeat gets the first reply. `GET /healthz` needs no token.

## Memory

The service keeps all of its data in memory. `STET_MEMORY` sets its limit, which should be at least
256M. **Memory is short** once the data reaches 70% of the limit, less 64 MB, or less a quarter of the
limit if that's smaller. With 256M, that's at about 115 MB. The rest is kept for removals.

### What takes memory

- A million customers, each on one list and in one loan, took about 240 MB.
- **Customers who have left a loan take memory until it ends,** and its partner acknowledges that.
  200,000 who passed through three loans filled 256M, though the list was empty by then. If the partner
  has gone for good, that memory never comes back.
- An update takes memory until it's acknowledged. A million additions took about 215 MB. So **a partner
  who collects far ahead can make memory short for everyone,** until it acknowledges. Nothing limits how
  far ahead it may go.
- An import of a million newcomers took about 110 MB, which it gave back just after it was `done`. A
  `cancelled` one gives its memory back too. Until then, an import remembers each customer whom an edit
  to its lists names, so even a removal that changes nothing takes some memory.
- Each `idempotency-key` that staff send takes some memory for a day, and they may send any number.

### While memory is short

- A write that only adds data gets 507, and so does opening, loading or applying an import. Memory is
  measured as a request arrives, so writes that are already under way still go through.
- Loans stop filling, and no additions are sent. A partner's reply doesn't say that some are waiting.
- Withdrawals, other removals, recalls, the ends of loans and cancelling an import all go on, unless
  they use up the rest of the memory. Even then, partners can collect and acknowledge.
- So that it fits, a reply has at most 500 updates, and a long acknowledgement is saved 500 at a time.
  At other times a reply has at most 50,000 that were already owed, which only a recall's emptied
  additions can reach.

A list edit may both add and remove. It gets 507, and changes nothing, for any of three reasons:

1. It has an `add`, and takes nobody back from a partner. So **putting a customer who only waits for a
   batch on `returns` gets 507, and has to be sent again.** If it isn't, they're lent once there's room.
2. It puts a customer into a loan without taking that same customer out of one. A customer who waits
   for a batch counts as in the loan.
3. Memory is short by a few more megabytes, and the edit adds more than three places for each place in
   a loan that it takes away. Those are places in loans, on its list (less those that it removes), and
   in an import's record of edits. So an edit that takes a customer out of one loan and puts them into
   many may be refused. A withdrawal still works then.

**To make room,** restart the service with a larger `STET_MEMORY`. Or have partners acknowledge what
they owe, cancel imports that are `loading`, or end loans and have their partners acknowledge that.

### Imports and memory

An import's removals don't wait for memory, so `apply` first checks that they would fit, even if no
partner acknowledged them. With what's already in use, or promised to other imports, they have to be
within 70% of `STET_MEMORY`. If they don't fit, the reply is 507, and the import stays `loading`, to be
cancelled or applied later. If they do, that memory counts as used until they've been made, so applying
a large import can make memory short for a few seconds.

The check allows about 110 bytes for each member who leaves a list. For each customer whose lists
change, it allows about 220 for each loan that has them and names one of those lists. Long names and
identifiers add their lengths, and many small loans can double the latter. With 256M, a list of 300,000
in one loan could be emptied, and one of 400,000 couldn't.

While memory is short, an import that's `applying` still changes the lists of each customer who is on
loan, or who joins no list. So its `added` and `removed` can grow, and it finishes if it adds nothing.
Otherwise it stays `applying` until you make room. Its removals only pause if other removals use up the
rest of the memory, until partners acknowledge those.

## The data folder

Only one service can use a data folder, and a second one is refused. If the folder is removed or
swapped while it's in use, or the disk is full, writes get 503 or 507. If its files are overwritten,
there's no error until the next start, which is refused. So is a start with much of the journal cut
off, but if just the last change is cut off, the service logs that and starts without it.

## After a backup is restored

The service can't notice a restore. It has forgotten whom it sent since the backup, so until a
partner is recalled, a withdrawal can look `complete` or `unmatched` while that partner holds the
customer. It can also send customers whose withdrawals it has lost. So start it where partners can't
reach it, as on another `PORT`, and let them back after the first step.

1. **Recall every partner,** even those with no loans. If one was registered after the backup,
   register it again first. Until a partner acknowledges its `clear`, every new withdrawal awaits it,
   whatever its customer or purpose, unless it names another partner. So if a partner has gone for
   good, those stay `pending`.
2. **Enter the lost withdrawals again,** from your own records. Redo any lost list edits and
   imports too. An import that was `applying` in the backup goes on by itself. A misspelled withdrawal
   only shows as `unmatched` once the clears are acknowledged, so look at them again then. So does a
   right one, if the backup had no consent or holder for it to find.
3. **Only then lend,** under new campaign names. You needn't wait for the partners, since a new loan's
   additions follow the `clear`.

A recall brings nothing back. Whatever was saved after the backup stays lost:
- Withdrawals, and the record of when partners confirmed them. One that you don't enter again leaves
  the customer's consent in force, so they can be lent again. One that you do is dated anew, so it
  also ends and blocks any consent that they gave in between.
- Consents, list edits, imports, audiences and loans, and the record of who was sent to whom.
- Partners. One that's registered again gets a new key and new stand-ins.
- New keys. A key that was replaced after the backup works again, so replace it again.

## How we know

**The four main promises are proved.** That means that a program has checked them for every series of
requests, and not just for examples. Going by the service's own records:
- Nobody is on loan unless they're in the audience, and consent to that partner and purpose.
- When someone on loan withdraws or leaves the audience, their removal is ready for the partner at once.
- A partner who applies its updates in order has exactly its permitted list.
- A withdrawal is only complete once each partner that was sent the customer, for a purpose that it
  covers, has acknowledged their removal.

**Much else is only tested,** on many examples. That includes that requests are saved as they were sent,
that everyone who may be lent does get lent, that loans end on time, most of what keeps customers
anonymous, and all that happens after a crash or a restore, or when memory is short. Nothing can show
that a partner really deleted what it acknowledged.

### In detail

The numbers are those of the rules in NOTES.md. The proofs trust that the store works as it says, and
that sign-in names the right caller. They're about the calls that return, and start from an empty
store, so nothing checks rows that an earlier version saved.

The proofs go by what's saved. **It's only tested that a valid request is accepted, and saved as it was
sent:** a list edit, a consent with its `as_of`, an import's customers, or the terms of a partner or a
loan.

**Proved for every route and background step:**
- (1) Nobody is waiting for an open loan or on its permitted list unless they're in its audience, and
  consent to its partner and purpose.
- (2) When someone leaves an open loan's permitted list, an update that removes their stand-in is saved
  in the same change. A loan is only marked as ended along with its `end` update, and never reopens.
- (3) No addition is made for a partner who has fallen behind, or from a loan that's still filling or
  past its end. An update's deadline runs from the change that made it.
- (4) Applying all of a partner's updates in order, as they were saved, gives exactly its permitted list. This assumes that
  no two customers in a loan get the same 128-bit stand-in. No number is skipped, and an update never
  changes, and is kept until it's acknowledged.
- (5) A saved withdrawal leaves no consent that it covers. It awaits each partner whose updates gave
  it the customer for a purpose that it covers, unless that partner has already acknowledged their
  removal. Once a partner has applied what the withdrawal awaits, it no longer has the customer for
  those purposes, unless a later update adds them again. This makes the same assumption as (4).
- (6) Each stand-in in an update is worked out from that partner's own secret, which never changes.
- (7) Each saved consent is dated later than every withdrawal that covers it. A withdrawal is never
  dated before the change that saved it, or before a consent that it ends, even if the clock was set
  back.
- (8) Only a partner's own request records its updates as collected or acknowledged. An update is only
  acknowledged if it was already recorded as collected.
- (5) A saved withdrawal awaits every unacknowledged `clear`, unless it names another partner. A
  `clear` only goes out once each of its partner's loans has ended.
- (9) An import changes each customer on all of its lists at once, except where an edit has won. It
  only does that while it's `applying`. During that time, what was loaded can't change, and nobody is
  sent from a loan whose audience names one of its lists.
- (9) A `remove` update only names those who, once the change is complete, aren't in the audience or
  don't consent.
- (10) An open import remembers each edit that changes one of its lists, and from then on only staff
  change that customer's place on that list. A list is in at most one open import.
- (5) A new withdrawal is saved as matched exactly when it ends a consent, or a partner is on record as
  holding its customer within its scope.
- When an import becomes `done`, each of its lists is exactly what was loaded, except where an edit has
  won.
- Only staff change audiences, partners and consents, start a loan, or open, load, apply or cancel an
  import. Only they change lists, except that an import which they've applied makes them as loaded.

For (4) and (5), each change is proved to meet the conditions in src/mirror.stet and src/terms.stet.
src/copies.stet proves that those keep a partner's copy right, from one change to the next. It also
proves that once a partner applies a `clear`, its copy no longer depends on what it applied before,
such as updates that a restore has lost, or additions that a recall has emptied.

**Proved of the functions that make the replies.** That each route calls its function with the
request's values, and sends the answer as JSON, is only tested:
- (3) A partner counts as suspended exactly when it has fallen behind. The size that's chosen for a
  batch is never below the minimum, and a full reply never leaves too few behind to make another.
- (5) A withdrawal is shown as pending until each partner has acknowledged what it awaits. It's then
  complete exactly if it was saved as matched. Only a complete one has a `completed_at`.
- (6) A collection's updates are the partner's own, with their stand-ins in sorted order. A page of a
  permitted list has only stand-ins from that list, in sorted order.
- (6) A partner's status, its permitted list and the answer to its acknowledgement are worked out from
  just two things: its own terms, loans and updates, and the record of who is in which loan. That record
  covers every partner, and this proof leaves out collecting, so the rest of their privacy is only
  tested.
- (7) A withdrawal is dated no earlier than its `as_of`, to the millisecond.
- (8) A collection shows the oldest unacknowledged updates above its `after`, at least one if there are
  any. Each addition that it makes is in its reply, and it records nothing as collected that it doesn't
  show. That no other route records an update as collected is only tested.
- (8) An acknowledgement is accepted exactly when every update `through` its number is recorded as
  collected. A long one is saved in parts, and no part goes beyond that number.
- (5) A recall leaves its partner with no open loan, and with a new `clear` as its last update.
- (10) An open import remembers each customer whom an edit to its list names, even if nothing changes.
- (11) A collection acknowledges nothing, and changes neither a saved update's date nor the partner's
  terms. Working out the deadline from those is only tested.
- (12) Whatever its `after`, a collection shows each update with the number, campaign, kind and
  stand-ins that were saved, which by (4) never change, and with its loan's purpose. The one exception
  is an addition that a `clear` follows, which is always shown with no stand-ins.

**Checked on every change,** which saves nothing if it fails:
- (3) Each addition has at least the minimum number of stand-ins.
- Several of the proved rules are checked too, in src/safeguards.stet.

**Only tested:**
- That everyone who is eligible gets sent, that the pages of a permitted list leave nobody out, that a
  loan ends on time, that a newer consent is accepted, and that a withdrawal awaits no more than it has
  to. A plain model of the spec is compared with the server on generated histories. Those have each
  kind of formula, old consents, full replies, loans that are filling or run out, recalls,
  imports, restarts and collections with any `after`.
- How `after` is read from the request, and that what it leaves out takes none of the reply's space. Nor
  does an addition from before a recall.
- That an import does finish, that its counts and the check of its sizes are right, that it remembers
  no edit that was refused or came earlier, that other loans go on meanwhile, and that it gives its
  memory back.
- (6) That how an import's removals are split doesn't follow the order of identifiers.
- (6) That no reply to a partner, in its counts, order or refusals, depends on real identifiers or on
  another partner's data. src/privacy.tests compares the replies in worlds that differ only in those.
  Nothing checks how long a reply takes.
- (6) That a stand-in is 128 bits of an HMAC, that each partner gets a different secret, and that
  sign-in keeps partners apart.
- (2, 13) Everything about memory: which list edits are refused while it's short, that removals and
  recalls still reach a partner then, that an import makes all of its removals or isn't applied, and that
  partners can collect and acknowledge when it's full. The scripts in test/ fill the built server in
  several ways. The sizes that `apply` goes by were measured by hand.
- That only staff can end a loan early, recall a partner, or read what the staff's routes show.
- (7) That sending a withdrawn consent again doesn't bring it back, since that depends on its `as_of`
  being saved as it was sent. The limit on a withdrawal's `as_of` is only tested too.
- (4, 5) A restore itself. src/restores.tests draws histories with backups, restores and recalls, and
  checks them against the partners' own copies.
- Races, crashes, a failing disk, and the largest requests. Of the scripts in slow/, which are run by
  hand, one imports 200,000 buyers, and times withdrawals meanwhile. The others fill 256M with list
  edits, withdrawals and an import.

Nothing here covers the time between a restore and a recall. Deadlines go by the machine's clock.

To check all of this, run `stet prove --thorough`, and then `stet test --thorough --scripts`. The top of
slow/nightly.stet says how to run the scripts in slow/.
