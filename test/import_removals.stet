// Applies imports that don't fit in the memory, while the partner is away. Each has to be refused,
// or else make all of its removals.
import ./shop {
  Partner, add, apply_import, cancel_import, check, end_loan, fill_memory, grant, lend_and_fill,
  load, long_names, named, open_import, open_shop, show_import, show_loan, start, stop, try_apply,
  wait_for_import, wait_until,
}

fn wait_for_removals(edit acme: Partner, campaigns: [Text]) {
  wait_until(() => campaigns.all(it => show_loan("acme", it).sent == 0))
  acme.catch_up()
  check(campaigns.all(it => acme.count_in(it) == 0), "each removal reaches the partner")
}

// Those who leave are mixed in with newcomers, whom twenty loans would take.
fn replace_with_too_many(edit acme: Partner) {
  (leavers, newcomers, campaigns) = (named("v", 0, 500), named("c", 0, 40_000), named("l", 0, 20))
  add("buyers", leavers)
  grant("acme", leavers + newcomers)
  lend_and_fill("acme", campaigns, "keepers")
  acme.catch_up()
  open_import("night", ["buyers"])
  load("night", "buyers", newcomers)
  apply_import("night", [("buyers", 40_000)])
  wait_for_removals(edit acme, campaigns)
  check(show_import("night").status == "applying", "the newcomers wait for room")

  for it in campaigns { end_loan("acme", it) }
  acme.catch_up()
  wait_for_import("night")
}

// Everyone who leaves one loan would join twenty others. Other data then takes all that it can.
fn move_into_too_many(edit acme: Partner) {
  customers = named("c", 0, 40_000)
  for list in ["buyers", "returns"] { add(list, customers) }
  grant("acme", customers)
  lend_and_fill("acme", named("l", 0, 20), "keepers")
  lend_and_fill("acme", ["back"], "returns")
  acme.catch_up()
  open_import("night", ["returns"])
  apply_import("night", [("returns", 0)])
  fill_memory()
  wait_for_removals(edit acme, ["back"])
  check(show_import("night").status == "applying", "the new places wait for room")
}

// Each customer who leaves has to be queued first.
fn remove_too_many(edit acme: Partner) {
  add("buyers", ["ann"])
  grant("acme", ["ann"])
  lend_and_fill("acme", ["spring"], "keepers")
  acme.catch_up()
  for batch in 0..35 { add("buyers", long_names(batch, 10_000)) }
  open_import("night", ["buyers"])
  open_import("small", ["other"])
  load("small", "other", ["bo"])
  check(not try_apply("night", [("buyers", 0)]), "an import is refused if its removals don't fit")
  check(show_import("night").status == "loading", "the import is still loading")
  check(show_loan("acme", "spring").sent == 1, "the loan is as it was")
  cancel_import("night")
  check(try_apply("small", [("other", 1)]), "there's still room for another import")
}

type Trouble = newcomers | moves | removals

fn main() {
  for trouble in Trouble.all {
    server = start(trouble.name, memory: "200M")
    var acme = open_shop()
    match trouble {
      :newcomers => replace_with_too_many(edit acme)
      :moves => move_into_too_many(edit acme)
      :removals => remove_too_many(edit acme)
    }

    stop(server)
  }
}
