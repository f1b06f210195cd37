// Fills the built server's memory in each way that staff can, until it takes no more. Every kind of
// removal then has to reach the partner, and the memory that this frees has to be usable again.
import ./shop {
  add, add_list, check, define_audience_of, end_loan, grant, lend, lend_and_fill, open_shop, recall,
  register, remove, start, status_now, stop, try_edit, try_grant, try_lend, wait_for_loan,
  wait_until, withdraw,
}

type Growth = members | consents | loans

fn customers(batch: Int, count: Size = 5_000) -> List<Text> {
  List.filled_by(count, i => "{batch}-{i}".pad_start(64, 'c'))
}

// Returns false if there's no room.
fn grow(growth: Growth, batch: Int, count: Size) -> Bool {
  match growth {
    :members => try_edit("other", add: customers(batch, count))
    :consents => try_grant("acme", customers(batch, count), purpose: "other")
    :loans => try_lend("bolt", "extra-{batch}", "visitors")
  }
}

// Bolt's loans never take part in the list edits, however many there are.
fn set_up() {
  add_list("visitors")
  define_audience_of("visitors")
  for batch in 0..4 {
    for (list, partner) in [("buyers", "acme"), ("visitors", "bolt")] {
      add(list, customers(batch))
      grant(partner, customers(batch))
    }
  }

  lend_and_fill("acme", ["spring"], "keepers")
}

fn try_removals(growth: Growth) {
  var acme = open_shop(), bolt = register("bolt"), cove = register("cove")
  set_up()

  // Cove gets nearly all the loans that may be open, unless they're needed to fill the memory.
  recalled_loans = if growth is :loans { 1 } else { 990 }
  for i in 0..recalled_loans { lend("cove", "{i}".pad_start(64, 'c'), "visitors") }
  acme.catch_up()

  // This loan's additions are waiting when the memory fills, and the next one ends after that.
  lend_and_fill("acme", ["summer"], "visitors")
  lend("bolt", "brief", "visitors", lasts: 6s)

  var batch = 4
  for count in [5_000, 100, 1] {
    while grow(growth, batch, count) { batch += 1 }
  }

  wait_for_loan("bolt", "brief", "ending")
  _ = recall(edit cove)
  withdrawal = withdraw(customers(0)[0], partner: "acme")
  add("returns", customers(1, 100))
  remove("buyers", customers(2) + customers(3))

  acme.catch_up()
  check(acme.count_in("spring") == 9_899, "the partner is sent each removal")
  check(status_now(withdrawal) == "complete", "the withdrawal is complete")
  cove.catch_up()
  check(cove.feed().acknowledged == recalled_loans + 1, "each loan's end is sent, and the clear")

  for campaign in ["spring", "summer"] { end_loan("acme", campaign) }
  acme.catch_up()
  check(acme.count_in("spring") == 0, "the partner is sent the loan's end")
  bolt.catch_up()
  wait_for_loan("bolt", "brief", "ended")

  // Any loans that are still filling take that room for themselves.
  if growth is not :loans { wait_until(() => grow(growth, batch, 1)) }
}

fn main() {
  for growth in Growth.all {
    server = start(growth.name, memory: "200M")
    try_removals(growth)
    stop(server)
  }
}
