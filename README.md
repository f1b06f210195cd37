# Audiences on Loan

An HTTP service that lends customer lists to advertising partners under each customer's consent, and
tracks removals until every partner has confirmed them. SPEC.md describes it. NOTES.md has the open
questions, and the rules that must always hold.

## Running it

    stet build
    STAFF_TOKENS=mia:replace-with-a-long-secret tmp/main

`STAFF_TOKENS` lists the retailer's `name:token` pairs, with commas between them. The service listens
on `HOST` and `PORT` (127.0.0.1:8080), and saves its data in the folder `DATA` (data). It keeps its
rows in memory too. A million customers, each on one list and in one loan, took about 240 MB.

## A first loan

    call() { curl -s "127.0.0.1:8080$2" -H "Authorization: Bearer $1" ${3:+--json "$3"}; echo; }
    staff=replace-with-a-long-secret

    # Lend buyers who haven't returned an order to acme.
    call $staff /lists '{"name":"buyers"}'
    call $staff /lists '{"name":"returns"}'
    call $staff /lists/buyers/members '{"add":["ann","bo","cy"]}'
    call $staff /lists/returns/members '{"add":["cy"]}'
    call $staff /audiences '{"name":"keepers","formula":{"difference":[{"list":"buyers"},{"list":"returns"}]}}'
    acme=$(call $staff /partners '{"name":"acme","min_batch":2,"acknowledge_within_seconds":86400}' | sed 's/.*"key":"\([^"]*\)".*/\1/')
    call $staff /consents '{"partner":"acme","purpose":"ads","as_of":"2027-01-01T00:00:00Z","customers":["ann","bo","cy"]}'
    call $staff /partners/acme/loans '{"campaign":"spring","audience":"keepers","purpose":"ads","ends_at":"2099-01-01T00:00:00Z"}'

    call $acme /feed/collect '{}'                    # Update 1 adds two stand-ins.
    call $acme /feed/acknowledge '{"through":1}'
    call $staff /withdrawals '{"customer":"ann"}'    # It's pending.
    call $acme /feed/collect '{}'                    # Update 2 removes one.
    call $acme /feed/acknowledge '{"through":2}'
    call $staff /withdrawals                         # It's complete.

## Routes for staff

| Route | What it does |
|-|-|
| `POST /lists`, `GET /lists` | Makes a list with a `name`, or shows them all |
| `POST /lists/:name/members`, `GET` the same | Takes customers to `add` and to `remove`, or shows them |
| `POST /audiences`, `GET /audiences` | Defines one with a `name` and a `formula`, which is `{"list":name}`, or a `union`, an `intersection` or a `difference` of formulas |
| `POST /partners` | Registers one with a `name`, `min_batch` and `acknowledge_within_seconds`, and shows its `key` once |
| `POST /partners/:name/key` | Replaces its key |
| `GET /partners`, `GET /partners/:name` | Shows how far it has acknowledged, its deadline, and whether it's suspended |
| `POST /consents` | Records that `customers` consented to a `partner` and `purpose`, `as_of` a time. Any who have withdrawn since are skipped, and listed in `withdrawn_since` |
| `POST /partners/:name/loans` | Lends an `audience` for a `campaign` and `purpose`, until `ends_at` |
| `GET /partners/:name/loans`, `…/loans/:campaign` | Shows how many are `waiting` and `sent`, and whether it's `filling`, `active`, `ending` or, once that's acknowledged, `ended` |
| `POST /partners/:name/loans/:campaign/end` | Ends it now |
| `POST /withdrawals` | Withdraws all of a `customer`'s consents, or just those for a `partner`, a `purpose` or both |
| `GET /withdrawals`, `GET /withdrawals/:id` | Shows whether it's `pending` or `complete`, and when each partner acknowledged it |
| `GET /partners/:name/withdrawals` | Shows those that this partner has yet to confirm |
| `GET /customers/:id` | Shows their consents and withdrawals, and who may still hold them, under which stand-in |

## Routes for partners

| Route | What it does |
|-|-|
| `POST /feed/collect` | Returns the oldest unacknowledged `updates`, with up to 10,000 stand-ins in all. Each has a `number`, `campaign`, `purpose`, `stand_ins` and a `kind`: `add`, `remove`, or `end`, which removes everyone in that campaign |
| `POST /feed/acknowledge` | Confirms that every update `through` this number has been applied |
| `GET /feed` | Shows the partner's terms, its deadline, and whether it's suspended |
| `GET /feed/campaigns/:campaign` | Shows the permitted list as of `last_update`, to check or rebuild a copy. Afterward, apply the updates that follow the first page's `last_update` |

A partner collects, applies and acknowledges until a reply has no updates, and does that again more
often than its deadline.

A route that lists rows takes `?limit=` (up to 1,000) and `?from=`, which is the previous page's
`next`. An error is `{"error":code,"message":text}`. A write may carry an `idempotency-key` header.
`GET /healthz` needs no token.

## How we know

**Proved,** for every route and background step, given that the store works as it says and that
sign-in names the right caller:
- Nobody is waiting for an open loan or on its permitted list unless they're in its audience, and
  consent to its partner and purpose.
- When someone leaves an open loan's permitted list, an update that removes their stand-in is saved in
  the same change.
- An update never changes, and is kept until it's acknowledged. Only the partner itself can
  acknowledge it.
- Only staff change lists, audiences, partners and consents, or start a loan.

**Proved of the functions that decide it:**
- A withdrawal ends every consent that it covers. It awaits each partner that, by the service's
  records, may still hold the customer for a purpose that it covers. It's shown as complete exactly
  when all of those have acknowledged their removals.
- The size that's chosen for a batch is never below the minimum, and a full reply never leaves too
  few behind to make another.

**Checked on every change,** which saves nothing if it fails:
- Each addition has at least the minimum size, and doesn't go to a suspended partner or after the
  loan's end.
- Each addition and removal names exactly those who joined or left the permitted list. The record of who was
  sent is kept until the partner has acknowledged the loan's end.

**Only tested:**
- That everyone who is eligible gets sent, when a suspension starts and stops, that a partner can
  only acknowledge what it was shown, and that a loan ends on time and with its `end` update. A plain
  model of the spec is compared with the server on generated histories.
- That stand-ins differ between partners, that no real identifier reaches one, and that sign-in keeps
  partners apart. A stand-in is 128 bits of an HMAC under the partner's own random secret.
- The JSON itself, races, crashes, a failing disk, and the largest requests.

Nothing here can tell whether a partner really deleted what it acknowledged.
