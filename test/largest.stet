// Sends the built server its largest requests, with the longest names and the longest formula, and
// kills it between a withdrawal and its acknowledgement. Then it makes the widest import,
// and the largest recall.
import ./shop {
  Partner, add, add_list, apply_import, check, crash, define_audience, grant, lend, load,
  open_import, recall, register, remove, start, status_now, stop, wait_for_import, withdraw,
}

// Loads the customers for every list. The last list lacks them, and the first of them has
// withdrawn.
fn try_widest_import(edit partner: Partner, name: Str, lists: [Text], customers: [Text]) {
  open_import(name, lists)
  for list in lists { load(name, list, customers) }
  apply_import(name, lists.map(list => (copy list, customers.size)))
  wait_for_import(name)
  partner.catch_up()
  check(partner.count_in(name) == 9_999, "everyone who was imported is sent")
}

// The partner has one open loan, and gets as many more as there may be.
fn try_largest_recall(edit partner: Partner, name: Str) {
  for i in 1..1_000 { lend(name, "{i}".pad_start(64, 'c'), audience: name) }
  before = partner.feed()
  check(recall(edit partner).last_update == before.last_update + 1_001, "every loan is ended")

  withdrawal = withdraw("stranger", as_of: Clock.now() + 24h)
  check(withdrawal.status == "pending", "the withdrawal awaits the clear")

  partner.held["forgotten"] = Set.of(["someone"])
  partner.catch_up()
  check(partner.count_in("forgotten") == 0, "the partner is sent the clear")
  check(status_now(withdrawal) == "unmatched", "the stranger's withdrawal is unmatched")
}

fn main() {
  var server = start("largest", shows_log: true)
  customers = List.filled_by(10_000, i => "{i}".pad_start(128, 'c'))
  lists = List.filled_by(20, i => "{i}".pad_start(64, 'l'))
  name = "n".repeat(64)

  for list in lists {
    add_list(list)
    add(list, customers)
  }

  define_audience(name, "intersection", lists)
  var partner = register(name, min_batch: 5_000)
  lend(name, campaign: name, audience: name, purpose: name)
  grant(name, customers, purpose: name)
  partner.catch_up()
  check(partner.count_in(name) == 10_000, "everyone is sent")

  withdrawal = withdraw(customers[0])
  remove(lists[19], customers)
  crash(server)
  server = start("largest", shows_log: true)
  check(status_now(withdrawal) == "pending", "the withdrawal waits for the partner")

  partner.catch_up()
  check(partner.count_in(name) == 0, "the partner holds nobody")
  check(status_now(withdrawal) == "complete", "the withdrawal is complete")

  try_widest_import(edit partner, name, lists, customers)
  try_largest_recall(edit partner, name)
  stop(server)
}
