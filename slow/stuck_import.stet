// An import has no room for its newcomers. It still makes its removals, and finishes once the
// server has more memory.
//
// It can take over a minute, so the gate leaves it out. Run it as slow/nightly.stet says.
import /test/shop {
  Counts, add, apply_import, check, crash, grant, lend_and_fill, load, named, open_import,
  open_shop, show_import, stand_ins_of, start, stop, wait_for_import, wait_until,
}

fn main() {
  var server = start("stuck", memory: "256M"), acme = open_shop()
  (leavers, newcomers, campaigns) =
    (named("v", 0, 20_000), named("c", 0, 280_000), named("l", 0, 3))
  add("buyers", leavers)
  grant("acme", leavers + newcomers)
  lend_and_fill("acme", campaigns, "keepers")
  acme.catch_up()
  stand_ins = stand_ins_of(leavers)

  open_import("night", ["buyers"])
  load("night", "buyers", newcomers)
  apply_import("night", [("buyers", 280_000)])
  acme.catch_up()
  crash(server)
  server = start("stuck", memory: "256M")
  wait_until(() => {
    acme.catch_up()
    not acme.holds_any(campaigns, stand_ins)
  })

  check(show_import("night").status == "applying", "the newcomers wait for room")
  crash(server)
  server = start("stuck", memory: "1G")
  wait_for_import("night")
  counts = Counts { loaded: 280_000, added: 280_000, removed: 20_000 }
  check(show_import("night").lists == [counts], "the import's counts are right")
  stop(server)
}
