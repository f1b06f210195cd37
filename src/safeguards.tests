// These break each rule on purpose. The routes never do, so nothing else would notice if a rule
// were weakened.
import ./state { Audience, Counts, Feed, Import, ImportStage, Loan, Partner, Scope, Stage }
import ./updates

const start = Moment.epoch()

// Acme has collected the addition of Ann, and hasn't acknowledged it. Bo is waiting.
fn sample() -> State {
  var state = State {}
  state.audiences.put("buyers", Audience { formula: :list("buyers") })
  state.partners.put("acme", Partner {
    min_batch: 1,
    acknowledge_within: 1h,
    key_hash: "",
    secret: [0; 32],
  })

  state.feeds.put("acme", Feed {})
  state.loans.put(("acme", "spring"), Loan {
    audience: "buyers",
    purpose: "ads",
    ends_at: start + 2h,
    stage: :active,
    next_step_at: none,
  })

  for customer in ["ann", "bo"] {
    state.members.put(("buyers", customer), start)
    state.consents.put((customer, "acme", "ads"), start)
    placements.reconcile(edit state, ("acme", "spring"), [customer], start)
    if customer == "ann" { send_one(edit state) }
  }

  state.feeds.put("acme", Feed { collected: 1, last: 1 })
  state
}

fn send_one(edit state: State) { placements.send(edit state, ("acme", "spring"), 1, start) }

// The name of the rule that this edit breaks, or "".
fn broken_by(
  make_edit: fn(edit State),
  before: State = sample(),
  user: Str = "partner:acme",
  now: Moment = start,
) -> Text {
  var after = copy before, tx = saved_state.fake_tx(user, now)
  make_edit(edit after)
  saved_state.run_rules(before, after, edit tx)
  tx.broken_rule.map(rule => "{rule.text()}") else ""
}

test "a partner can't give consent, or change an audience" {
  expect broken_by(state => state.consents.put(("cy", "acme", "ads"), start)).contains("only staff")
  expect broken_by(state => state.audiences.remove("buyers")).contains("never changes")
}

// The import has Ann and Cy for the buyers, and not Bo.
fn with_import(stage: ImportStage) -> State {
  var state = sample()
  lists: Map<Text, Counts> = Map.of_pairs([("buyers", Counts { loaded: 2 })])
  state.imports.put("night", Import { lists, stage, secret: [0; 32] })
  for customer in ["ann", "cy"] { state.loaded.put(("night", "buyers", customer), ()) }
  state
}

fn add_cy(edit state: State) { state.members.put(("buyers", "cy"), start) }

test "a step only changes a list as an import that's applying says, and undoes no edit" {
  var applying = with_import(:changing)
  expect broken_by(add_cy, before: applying, user: "") == ""
  expect broken_by(add_cy, before: with_import(each(:loading, :done, :cancelled)), user: "")
    .contains("only staff")
  expect broken_by(it => it.members.remove(("buyers", "ann")), before: applying, user: "")
    .contains("only staff")

  cy = ("night", "buyers", "cy")
  expect broken_by(it => it.loaded.remove(cy), before: applying, user: "").contains("only staff")
  applying.edited.put(cy, ())
  expect broken_by(add_cy, before: applying, user: "").contains("only staff")
  expect broken_by(it => it.edited.remove(cy), before: applying, user: "").contains("only staff")
}

test "a step can't apply an import" {
  expect broken_by(
    state => _ = state.imports.update("night", record => { record.stage = :changing }),
    before: with_import(each(:loading, :done, :cancelled)),
    user: "",
  ).contains("only staff")
}

fn acknowledge(edit state: State) {
  state.feeds.put("acme", Feed { acknowledged: 1, collected: 1, last: 1 })
  state.updates.remove(("acme", 1))
}

test "only the partner itself acknowledges, and until then its update stays" {
  expect broken_by(acknowledge) == ""
  expect broken_by(acknowledge, user: "partner:bolt").contains("its own feed")
  expect broken_by(state => state.updates.remove(("acme", 1))).contains("an update stays")
}

test "no change both collects an update and acknowledges it" {
  var state = sample()
  state.feeds.put("acme", Feed { last: 1 })
  expect broken_by(acknowledge, before: state).contains("collected earlier")
}

test "nobody is sent without consent, or from outside the audience" {
  expect broken_by(send_one) == ""

  var state = sample()
  if each(true, false) {
    state.consents.remove(("bo", "acme", "ads"))
  } else {
    state.members.remove(("buyers", "bo"))
  }

  expect broken_by(send_one, before: state).contains("only the eligible")
}

test "a batch can't be small, or go to a partner who is behind" {
  expect broken_by(send_one, now: start + 1h - 1ms) == ""
  expect broken_by(send_one, now: start + 1h).contains("full batches")

  var state = sample()
  _ = state.partners.update("acme", partner => { partner.min_batch = 2 })
  expect broken_by(send_one, before: state).contains("full batches")
}

test "no batch goes out once its loan's time is up" {
  var state = sample()
  acknowledge(edit state)
  expect broken_by(send_one, before: state, now: start + 2h - 1ms) == ""
  expect broken_by(send_one, before: state, now: start + 2h).contains("full batches")
}

test "no batch goes out while its loan is filling" {
  var state = sample()
  set_stage(edit state, :filling(after: "bo"))
  expect broken_by(send_one, before: state).contains("full batches")
}

test "a permitted list and its updates can't part ways" {
  ann: PlacementKey = ("ann", "acme", "spring")
  expect broken_by(state => state.placements.remove(ann)).contains("never delayed")
  expect broken_by(state => _ = state.placements.update(ann, it => { it.status = :out }))
    .contains("never delayed")

  bo: PlacementKey = ("bo", "acme", "spring")
  expect broken_by(state => _ = state.placements.update(bo, it => { it.status = :sent }))
    .contains("is published")

  stray = Update { campaign: "spring", kind: each(Kind.all), stand_ins: Set.of(["x"]), at: start }
  expect broken_by(state => updates.publish(edit state, "acme", stray)).contains("only names")
}

fn set_stage(edit state: State, stage: Stage) {
  _ = state.loans.update(("acme", "spring"), loan => { loan.stage = stage })
}

fn end_loan(edit state: State) {
  update = Update { campaign: "spring", kind: :end, stand_ins: Set(), at: start }
  updates.publish(edit state, "acme", update)
  set_stage(edit state, :ended(update: 2))
}

test "a loan can't end without its update, vanish, or open again" {
  expect broken_by(end_loan) == ""
  for number in [1, 2] {
    expect broken_by(state => set_stage(edit state, :ended(update: number))).contains("only ends")
  }

  expect broken_by(state => state.loans.remove(("acme", "spring"))).contains("only ends")

  var ended = sample()
  end_loan(edit ended)
  expect broken_by(state => set_stage(edit state, :active), before: ended).contains("only ends")
  expect broken_by(state => state.placements.remove(("bo", "acme", "spring")), before: ended)
    .contains("is published")
}

test "a clear can't go out while its partner has an open loan" {
  clear = Update { campaign: none, kind: :clear, stand_ins: Set(), at: start }
  expect broken_by(state => updates.publish(edit state, "acme", clear)).contains("only names")

  var ended = sample()
  end_loan(edit ended)
  expect broken_by(state => updates.publish(edit state, "acme", clear), before: ended) == ""
}

fn save_withdrawal(edit state: State, awaited: List<(Text, Int)>) {
  state.withdrawals.put("id", Withdrawal {
    customer: "ann",
    scope: Scope { partner: none, purpose: none },
    at: start,
    consents_ended: 0,
    awaited: Map.of_pairs(awaited),
  })
}

test "a withdrawal can't be saved unless it awaits the removal, or the loan's end" {
  var state = sample()
  state.consents.remove(("ann", "acme", "ads"))
  expect broken_by(it => save_withdrawal(edit it, [("acme", 9)]), before: state).contains("awaits")

  if each(true, false) {
    placements.reconcile(edit state, ("acme", "spring"), ["ann"], start)
  } else {
    end_loan(edit state)
  }

  expect broken_by(it => save_withdrawal(edit it, [("acme", 2)]), before: state) == ""
  too_little: List<(Text, Int)> = each([], [("acme", 1)], [("bolt", 2)])
  expect broken_by(it => save_withdrawal(edit it, too_little), before: state).contains("awaits")

  state.consents.put(("ann", "acme", "survey"), start)
  expect broken_by(it => save_withdrawal(edit it, [("acme", 2)]), before: state)
    .contains("ends its consents")
}
