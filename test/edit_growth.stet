// Tries each way in which an edit that's let through while memory is short can still add data, for
// as long as it's accepted. Real removals then have to reach the partner.
import ./shop {
  Partner, add, check, fill_memory, grant, lend_and_fill, long_names, named, open_import, open_shop,
  stand_ins_of, start, stop, try_edit, try_lend, try_withdraw,
}

type Growth =
  | strangers_beside_a_removal
  | one_loan_for_many
  | loans_that_are_stuck_filling
  | strangers_that_an_import_remembers

const movers = 28_000

fn campaigns() -> List<Text> { named("spring-", 0, 20) }

// Acme holds v0 to v1999 in each campaign.
fn set_up(growth: Growth) -> Partner {
  var acme = open_shop()
  add("buyers", named("v", 0, 2_000))
  grant("acme", named("v", 0, 2_000))
  if growth is :one_loan_for_many | :loans_that_are_stuck_filling {
    for list in ["returns", "buyers"] { add(list, named("c", 0, movers)) }
    grant("acme", named("c", 0, movers))
  }

  lend_and_fill("acme", campaigns(), "keepers")
  if growth is :one_loan_for_many { lend_and_fill("acme", ["back"], "returns") }
  acme.catch_up()
  match growth {
    :loans_that_are_stuck_filling => for it in named("all-", 0, 20) {
      _ = try_lend("acme", it, "everyone")
    }
    :strangers_that_an_import_remembers => {
      add("other", named("o", 0, 10_000))
      open_import("night", ["other"])
    }
    else => {}
  }

  fill_memory()
  acme
}

// Returns false if there's no room, or nobody left to edit.
fn grow(growth: Growth, turn: Int) -> Bool {
  next = named("c", turn * 200, (turn + 1) * 200)
  match growth {
    :strangers_beside_a_removal =>
      turn < 1_499 and try_edit("buyers", add: long_names(turn, 499), remove: ["v{turn}"])
    :one_loan_for_many => turn * 200 < movers and try_edit("returns", remove: next)
    :loans_that_are_stuck_filling => turn * 200 < movers and try_edit("buyers", remove: next)
    :strangers_that_an_import_remembers =>
      try_edit("other", remove: long_names(-1 - turn, 199) + ["o{turn}"])
  }
}

fn main() {
  for growth in Growth.all {
    server = start(growth.name, memory: "200M")
    var acme = set_up(growth), turn = 0
    while grow(growth, turn) { turn += 1 }

    stand_ins = stand_ins_of(named("v", 1_499, 2_000))
    for piece in named("v", 1_500, 2_000).chunks(200) {
      check(try_edit("returns", add: piece), "a removal is accepted after {growth}")
    }

    check(try_withdraw("v1499"), "a withdrawal is accepted after {growth}")
    acme.catch_up()
    check(not acme.holds_any(campaigns(), stand_ins), "removals arrive after {growth}")
    stop(server)
  }
}
