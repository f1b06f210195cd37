// Withdrawals use up the memory while the partner is away. It can still collect and confirm them.
//
// It takes about two minutes, so the gate leaves it out. Run it as slow/nightly.stet says.
import json { Json }
import /test/shop {
  Withdrawal, add, check, crash, grant, lend_and_fill, named, open_shop, staff, stand_ins_of, start,
  stop, try_withdraw,
}

data Withdrawals is Json { items: List<Withdrawal>, next: Text? }

fn count_complete() -> Int {
  var count = 0, from = ""
  loop {
    page = staff().get_json<Withdrawals>("/withdrawals?limit=1000&from={from}")
    count += page.items.count(it => it.status == "complete")
    from = page.next else return count
  }
}

fn main() {
  // The loan only just fits in 256M, and sending it can need a little more.
  var server = start("withdrawals", memory: "1G"), acme = open_shop()
  customers = named("c", 0, 400_000)
  add("buyers", customers)
  grant("acme", customers)
  lend_and_fill("acme", ["spring"], "keepers")
  acme.catch_up()
  crash(server)
  server = start("withdrawals", memory: "256M")

  var accepted = 0
  while try_withdraw(customers[accepted]) { accepted += 1 }
  check(accepted >= 100_000, "enough withdrawals are accepted")
  withdrawn = stand_ins_of(customers[..accepted])

  acme.catch_up()
  check(not acme.holds_any(["spring"], withdrawn), "each withdrawal reaches the partner")
  check(acme.count_in("spring") == 400_000 - accepted, "the partner keeps the others")
  check(count_complete() == accepted, "each withdrawal is complete")
  check(try_withdraw(customers[accepted]), "the refused withdrawal is accepted now")
  stop(server)
}
