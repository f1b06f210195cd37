// A night's import of 200,000 buyers and their returns, which three partners hold. The server is
// killed just after it's applied.
//
// It takes about a minute, so the gate leaves it out. After `stet build`, run it with a new DATA:
//
//     PROGRAM=tmp/main DATA=tmp/nightly PORT=8081 URL=http://127.0.0.1:8081 stet run slow/nightly.stet
import tasks
import /test/shop {
  Counts, Partner, add, add_list, apply_import, check, crash, define_audience, grant, lend, load,
  open_import, register, show_import, start, stop, wait_for_loan, withdraw,
}

// Each list has every `step`th customer.
const lists: List<(Text, Int)> = [("buyers", 1), ("returns", 10)]

// Every `step`th customer after `skipped`, up to `last`.
fn customers(skipped: Int, last: Int, step: Int) -> List<Text> {
  List.filled_by((last - skipped) / step, i => "c{skipped + (i + 1) * step}")
}

// Returns the partners, who each hold 180,000.
fn set_up() -> List<Partner> {
  names: List<Text> = ["acme", "bolt", "cove"]
  partners = names.map(name => register(name, min_batch: 1_000))
  for (list, step) in lists {
    add_list(list)
    add(list, customers(0, 200_000, step))
  }

  define_audience("keepers", "difference", ["buyers", "returns"])
  for name in names {
    grant(name, customers(0, 250_000, 1))
    lend(name, "spring", "keepers")
  }

  for name in names { wait_for_loan(name, "spring", "active") }
  tasks.map(partners, partner => {
    var own = copy partner
    own.catch_up()
    check(own.count_in("spring") == 180_000, "everyone is sent")
    own
  })
}

fn follow(take partner: Partner) {
  var added = 0, removed = 0
  loop {
    was_done = show_import("night").status == "done"
    updates = partner.take_page()
    if updates.is_empty() and was_done { break }
    for update in updates {
      if update.kind == "add" {
        check(show_import("night").status == "done", "additions wait for the import")
        added += update.stand_ins.size
      } else {
        check(added == 0, "every removal comes before the additions")
        removed += update.stand_ins.size
      }
    }

    _ = tasks.sleep(10ms)
  }

  counts = (added, removed, partner.count_in("spring"))
  check(counts == (45_000, 45_000, 180_000), "a partner is sent just the difference")
}

fn withdraw_throughout() {
  check(show_import("night").status == "applying", "the import lasts long enough to be tested")
  while show_import("night").status == "applying" {
    began = Clock.monotonic()
    _ = withdraw("zed")
    check(Clock.monotonic() - began < 1s, "a withdrawal isn't held up")
    _ = tasks.sleep(200ms)
  }
}

fn main() {
  var server = start("nightly", shows_log: true)
  partners = set_up()
  open_import("night", ["buyers", "returns"])
  for (list, step) in lists { load("night", list, customers(50_000, 250_000, step)) }
  apply_import("night", [("buyers", 200_000), ("returns", 20_000)])
  crash(server)
  server = start("nightly", shows_log: true)

  _ = tasks.all(withdraw_throughout, () => tasks.each_index(3, i => follow(partners[i])))
  expected = [
    Counts { loaded: 200_000, added: 50_000, removed: 50_000 },
    Counts { loaded: 20_000, added: 5_000, removed: 5_000 },
  ]

  check(show_import("night").lists == expected, "the import's counts are right")
  stop(server)
}
