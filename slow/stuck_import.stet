// Case 5 of the ticket about five faults: an import has no room for its newcomers.
//
// It can take over a minute, so the gate leaves it out. Run it as slow/nightly.stet says.
import /test/built_server { Counts, show_import, wait_until }
import /test/shop { add, check, grant, kill, lend, load, named, stand_ins_of, try_apply }

fn main() {
  var server = shop.start("case-5"), acme = shop.open()
  (leavers, newcomers, campaigns) =
    (named("v", 0, 20_000), named("c", 0, 280_000), named("l", 0, 3))
  add("buyers", leavers)
  grant(leavers + newcomers)
  lend(campaigns)
  acme.catch_up()
  stand_ins = stand_ins_of(leavers)

  load("night", "buyers", newcomers)
  check(try_apply("night", "buyers", 280_000), "there's room for the removals")
  acme.catch_up()
  kill(server)
  server = shop.start("case-5")
  wait_until(() => {
    acme.catch_up()
    not acme.holds_any(campaigns, stand_ins)
  })

  check(show_import("night").status == "applying", "the newcomers wait for room")
  kill(server)
  server = shop.start("case-5", "1G")
  wait_until(() => show_import("night").status == "done")
  counts = Counts { loaded: 280_000, added: 280_000, removed: 20_000 }
  check(show_import("night").lists == [counts], "the import's counts are right")
  kill(server)
}
