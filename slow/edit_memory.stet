// Sends list edits that put customers into loans until one is refused. Real removals then have to
// reach the partner. The numbered cases are those of the ticket about five faults.
//
// It takes over a minute, so the gate leaves it out. Run it as slow/nightly.stet says.
import json { Json }
import /test/built_server { staff }
import /test/shop {
  Acme, add, check, grant, kill, lend, named, stand_ins_of, try_edit, try_withdraw,
}

data Sized is Json { name: Text, size: Int }
data Lists is Json { items: List<Sized> }

fn size_of(list: Str) -> Int {
  lists = staff().get_json<Lists>("/lists")
  lists.items.first_where(it => it.name == list)?.size else panic("there's no such list")
}

fn campaigns() -> List<Text> { named("spring-", 0, 20) }

// Acme holds v0 to v1999 in each campaign. The customers c0 to c99999 consent too.
fn lend_to(edit acme: Acme) {
  add("buyers", named("v", 0, 2_000))
  grant(named("v", 0, 2_000) + named("c", 0, 100_000))
  lend(campaigns())
  acme.catch_up()
}

fn return_500(edit acme: Acme, first: Int) {
  customers = named("v", first, first + 500)
  stand_ins = stand_ins_of(customers)
  check(try_edit("returns", add: customers), "a removal is accepted")
  acme.catch_up()
  check(not acme.holds_any(campaigns(), stand_ins), "a removal reaches the partner")
}

fn case_1() {
  var server = shop.start("case-1"), acme = shop.open()
  for list in ["buyers", "returns"] { add(list, named("c", 0, 100_000)) }
  lend_to(edit acme)

  var next = 0
  while try_edit("returns", remove: named("c", next, next + 50)) { next += 50 }
  check(size_of("returns") == 100_000 - next, "a refused edit changes nothing")
  return_500(edit acme, 0)

  kill(server)
  server = shop.start("case-1")
  return_500(edit acme, 500)
  check(try_withdraw("v1999"), "a withdrawal is accepted")
  kill(server)
}

fn case_2() {
  server = shop.start("case-2")
  var acme = shop.open()
  lend_to(edit acme)

  var edits = 0
  while try_edit("buyers", add: named("c", edits * 499, (edits + 1) * 499), remove: ["v{edits}"]) {
    edits += 1
  }

  check(size_of("buyers") == 2_000 + edits * 498, "a refused edit changes nothing")
  check(try_edit("buyers", remove: ["v{edits}"]), "its removal is accepted on its own")
  return_500(edit acme, 1_500)
  kill(server)
}

fn main() {
  case_1()
  case_2()
}
