// A partner collects ahead through a long backlog of the smallest updates, and then confirms them
// all at once while the memory is full. That's more than one change would have room for.
import ./shop {
  add, check, fill_memory, grant, lend, named, open_shop, start, status_now, stop, withdraw,
}

const loan_count = 1_000
const customer_count = 300

fn main() {
  server = start("backlog", memory: "400M")
  var acme = open_shop()
  customers = named("c", 0, customer_count)
  add("buyers", customers)
  grant("acme", customers)
  for i in 0..loan_count { lend("acme", "{i}".pad_start(64, 'c'), "buyers") }
  check(acme.collect_ahead() == (loan_count * customer_count, 0), "everyone is sent")

  // Each of these makes an update for every loan.
  withdrawals = customers.map(customer => withdraw(customer))
  fill_memory()
  check(acme.collect_ahead() == (0, loan_count * customer_count), "each removal is sent")

  acme.acknowledge()
  check(withdrawals.all(it => status_now(it) == "complete"), "each withdrawal is complete")
  stop(server)
}
