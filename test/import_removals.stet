// Applies imports that don't fit in the memory, while the partner is away. Each has to be refused,
// or else make all of its removals.
import json { Json }
import ./built_server { post, show_import, staff, wait_until }
import ./shop {
  Acme, add, check, fill_memory, grant, kill, lend, load, long_names, named, try_apply,
}

data Loan is Json { sent: Int, waiting: Int }

fn loan(campaign: Str) -> Loan { staff().get_json<Loan>("/partners/acme/loans/{campaign}") }

fn wait_for_removals(edit acme: Acme, campaigns: [Text]) {
  wait_until(() => campaigns.all(it => loan(it).sent == 0))
  acme.catch_up()
  check(campaigns.all(it => acme.held.get(it)?.size == 0), "each removal reaches the partner")
}

// Those who leave are mixed in with newcomers, whom twenty loans would take.
fn replace_with_too_many(edit acme: Acme) {
  (leavers, newcomers, campaigns) = (named("v", 0, 500), named("c", 0, 40_000), named("l", 0, 20))
  add("buyers", leavers)
  grant(leavers + newcomers)
  lend(campaigns)
  acme.catch_up()
  load("night", "buyers", newcomers)
  check(try_apply("night", "buyers", 40_000), "there's room for the removals")
  wait_for_removals(edit acme, campaigns)
  check(show_import("night").status == "applying", "the newcomers wait for room")

  for it in campaigns {
    post(staff(), "/partners/acme/loans/{it}/end", json.object())
  }

  acme.catch_up()
  wait_until(() => show_import("night").status == "done")
}

// Everyone who leaves one loan would join twenty others. Other data then takes all that it can.
fn move_into_too_many(edit acme: Acme) {
  customers = named("c", 0, 40_000)
  for list in ["buyers", "returns"] { add(list, customers) }
  grant(customers)
  lend(named("l", 0, 20))
  lend(["back"], "returns")
  acme.catch_up()
  load("night", "returns", [])
  check(try_apply("night", "returns", 0), "there's room for the removals")
  fill_memory()
  wait_for_removals(edit acme, ["back"])
  check(show_import("night").status == "applying", "the new places wait for room")
}

// Each customer who leaves has to be queued first.
fn remove_too_many(edit acme: Acme) {
  add("buyers", ["ann"])
  grant(["ann"])
  lend(["spring"])
  acme.catch_up()
  for batch in 0..35 { add("buyers", long_names(batch, 10_000)) }
  load("night", "buyers", [])
  load("small", "other", ["bo"])
  check(not try_apply("night", "buyers", 0), "an import is refused if its removals don't fit")
  check(show_import("night").status == "loading" and loan("spring").sent == 1, "nothing changes")
  post(staff(), "/imports/night/cancel", json.object())
  check(try_apply("small", "other", 1), "there's still room for another import")
}

type Trouble = newcomers | moves | removals

fn main() {
  for trouble in Trouble.all {
    server = shop.start(trouble.name, "200M")
    var acme = shop.open()
    match trouble {
      :newcomers => replace_with_too_many(edit acme)
      :moves => move_into_too_many(edit acme)
      :removals => remove_too_many(edit acme)
    }

    kill(server)
  }
}
