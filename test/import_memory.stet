// Fills the built server's memory by loading an import, and then by applying one. Removals have to
// reach the partner each time, and the imports have to give their memory back.
import ./shop {
  Partner, add, apply_import, cancel_import, check, grant, lend, load, open_import, open_shop,
  recall, register, remove, show_import, start, status_now, stop, try_add_list, try_edit, try_load,
  try_open_import, wait_for_import, wait_until, withdraw,
}

const batch_size = 5_000

fn customers(batch: Int) -> List<Text> {
  List.filled_by(batch_size, i => "{batch}-{i}".pad_start(128, 'c'))
}

// Withdraws this customer of the first batch, and takes the next off the list.
fn remove_two(edit acme: Partner, first: Int) {
  count_before = acme.count_in("spring")
  withdrawal = withdraw(customers(0)[first])
  remove("buyers", [customers(0)[first + 1]])
  acme.catch_up()
  check(acme.count_in("spring") == count_before - 2, "the partner is sent both removals")
  check(status_now(withdrawal) == "complete", "the withdrawal is complete")
}

// Returns how many batches there was room for.
fn fill_by_loading(edit acme: Partner) -> Int {
  open_import("huge", ["buyers"])
  var batches = 0
  while try_load("huge", "buyers", customers(batches)) { batches += 1 }
  remove_two(edit acme, 0)

  // The import has to remember these removals, though they find nobody.
  var strangers = batches
  while try_edit("buyers", remove: customers(strangers)) { strangers += 1 }
  check(strangers > batches, "a removal is still accepted when memory is only just short")

  everyone = customers(0) + customers(1)
  remove("buyers", everyone[4..])
  acme.catch_up()
  check(acme.count_in("spring") == 2, "the partner is sent each removal")
  cancel_import("huge")
  batches
}

// Bolt's loans each take the newcomers, until it's recalled.
fn fill_by_applying(edit acme: Partner) {
  var bolt = register("bolt")
  for batch in 1..3 { grant("bolt", customers(batch)) }
  for i in 0..100 { lend("bolt", "{i}".pad_start(64, 'c'), "buyers") }
  open_import("wide", ["buyers"])
  for batch in 0..3 { load("wide", "buyers", customers(batch)) }
  apply_import("wide", [("buyers", 3 * batch_size)])

  var probes = 0
  wait_until(() => {
    probes += 1
    not try_add_list("probe-{probes}")
  })

  remove_two(edit acme, 2)
  check(show_import("wide").status == "applying", "the import waits for room")
  _ = recall(edit bolt)
  bolt.catch_up()
  wait_for_import("wide")
}

fn main() {
  server = start("imports", memory: "200M")
  var acme = open_shop()
  add("buyers", customers(0))
  lend("acme", "spring", "buyers")
  grant("acme", customers(0))
  acme.catch_up()

  batches = fill_by_loading(edit acme)
  wait_until(() => try_open_import("again", ["buyers"]))
  for batch in 0..batches * 3 / 4 {
    wait_until(() => try_load("again", "buyers", customers(batch)))
  }

  cancel_import("again")

  fill_by_applying(edit acme)
  stop(server)
}
