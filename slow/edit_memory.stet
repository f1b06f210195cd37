// Sends list edits that put customers into loans until one is refused. Real removals then have to
// reach the partner.
//
// It takes over a minute, so the gate leaves it out. Run it as slow/nightly.stet says.
import json { Json }
import /test/shop {
  Partner, add, check, crash, grant, lend_and_fill, named, open_shop, staff, stand_ins_of, start,
  stop, try_edit, try_withdraw,
}

data Sized is Json { name: Text, size: Int }
data Lists is Json { items: List<Sized> }

fn size_of(list: Str) -> Int {
  lists = staff().get_json<Lists>("/lists")
  lists.items.first_where(it => it.name == list)?.size else panic("there's no such list")
}

fn campaigns() -> List<Text> { named("spring-", 0, 20) }

// Acme holds v0 to v1999 in each campaign. The customers c0 to c99999 consent too.
fn lend_to(edit acme: Partner) {
  add("buyers", named("v", 0, 2_000))
  grant("acme", named("v", 0, 2_000) + named("c", 0, 100_000))
  lend_and_fill("acme", campaigns(), "keepers")
  acme.catch_up()
}

fn return_500(edit acme: Partner, first: Int) {
  customers = named("v", first, first + 500)
  stand_ins = stand_ins_of(customers)
  check(try_edit("returns", add: customers), "a removal is accepted")
  acme.catch_up()
  check(not acme.holds_any(campaigns(), stand_ins), "a removal reaches the partner")
}

// Taking customers off `returns` only puts them into loans.
fn forgive_returns() {
  var server = start("returns", memory: "256M"), acme = open_shop()
  for list in ["buyers", "returns"] { add(list, named("c", 0, 100_000)) }
  lend_to(edit acme)

  var next = 0
  while try_edit("returns", remove: named("c", next, next + 50)) { next += 50 }
  check(size_of("returns") == 100_000 - next, "a refused edit changes nothing")
  return_500(edit acme, 0)

  crash(server)
  server = start("returns", memory: "256M")
  return_500(edit acme, 500)
  check(try_withdraw("v1999"), "a withdrawal is accepted")
  stop(server)
}

// Each edit adds 499 buyers and removes one, as a shop's regular sync might.
fn sync_buyers() {
  server = start("buyers", memory: "256M")
  var acme = open_shop()
  lend_to(edit acme)

  var edits = 0
  while try_edit("buyers", add: named("c", edits * 499, (edits + 1) * 499), remove: ["v{edits}"]) {
    edits += 1
  }

  check(size_of("buyers") == 2_000 + edits * 498, "a refused edit changes nothing")
  check(try_edit("buyers", remove: ["v{edits}"]), "its removal is accepted on its own")
  return_500(edit acme, 1_500)
  stop(server)
}

fn main() {
  forgive_returns()
  sync_buyers()
}
