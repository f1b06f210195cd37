// Runs generated actions on the server, and on a plain model that's written from SPEC.md. The model
// works every audience out from nothing after each action, and calls none of the server's code.
// What it expects doesn't depend on the people's identifiers, which each run shuffles.
import json
import random
import runtime
import server/scenarios { TestClient, kill, move_clock, start, wait }
import ./scenes {
  Received, acknowledge, add_list, add_partner, apply_import, cancel_import, collect, collect_after,
  define_audience, define_keepers, end_loan, grant_as_of, lend, load, members_of, now, numbered,
  open_import, pick, recall, staff, stand_in_of, updates_in, withdraw_as_of,
}
import ./slow_server { reply_size, with_slow_server }

// An action takes away at most four of them, so any one update fits in a reply.
type Person = ann | bo | cy | di | ed
type Source = buyers | returns
type Purpose = ads | survey

table Company | min_batch: Int {
  acme        | 1
  bolt        | 2
}

table Campaign | audience: Str | purpose: Purpose {
  fall         | "keepers"     | :ads
  poll         | "returners"   | :survey
  spring       | "everyone"    | :ads
}

// A removal and an end both list the people whom they take away. A clear has no campaign.
data Expected { number: Int, campaign: Campaign?, kind: Text, people: List<Person>, minute: Int }

data Borrower {
  client: TestClient,
  open: Map<Campaign, List<Person>> = Map(),  // those who have been added, and not removed
  ended: Set<Campaign> = Set(),
  ends_at_minute: Map<Campaign, Int> = Map(),
  filling_since_minute: Map<Campaign, Int> = Map(),
  updates: List<Expected> = [],
  collected: Int = 0,
  acknowledged: Int = 0,
  stand_ins: Map<Person, Text> = Map(),
}

// A withdrawal. `at` is when its turn began, or the time that the shop gave, if that's later.
data Promise {
  id: Text,
  person: Person,
  from: Company?,
  purpose: Purpose?,
  at: Moment,
  consents_ended: Int = 0,
  has_holder: Bool = false,
  awaited: List<(Company, Int)> = [],
}

fn Promise.covers(self, person: Person, company: Company, purpose: Purpose) -> Bool {
  @person == person and (@from else company) == company and (@purpose else purpose) == purpose
}

// An import that's loading or applying.
data Night {
  name: Text,
  lists: List<Source>,
  is_applying: Bool = false,
  loaded: Set<(Source, Person)> = Set(),
  edited: Set<(Source, Person)> = Set(),
  changed: Set<(Source, Person)> = Set(),
}

data Model {
  borrowers: List<Borrower>,
  identifiers: List<Text>,
  members: Set<(Source, Person)> = Set(),
  consents: Set<(Person, Company, Purpose)> = Set(),
  promises: List<Promise> = [],
  minute: Int = 0,
  turns: List<Moment> = [],  // when each action began
  is_memory_short: Bool = false,
  night: Night? = none,
}

fn Model.is_applying(self) -> Bool { @night?.is_applying == true }

fn Model.id(self, person: Person) -> Text { @identifiers[Int(person)] }

fn Model.may_have(self, company: Company, campaign: Campaign, person: Person) -> Bool {
  (bought, returned) = (@members.has((:buyers, person)), @members.has((:returns, person)))
  is_in = match campaign {
    :fall => bought and not returned
    :poll => bought and returned
    :spring => bought or returned
  }

  is_in and @consents.has((person, company, campaign.purpose))
}

fn Borrower.announce(edit self, campaign: Campaign?, kind: Str, people: List<Person>, minute: Int) {
  @updates.push(Expected { number: @updates.size + 1, campaign, kind, people, minute })
}

fn Model.remove_the_ineligible(edit self) {
  for company in Company.all {
    for campaign in Campaign.all {
      held = copy @borrowers[Int(company)].open.get(campaign) else continue
      gone = held.filter(person => not @may_have(company, campaign, person))
      edit borrower = @borrowers[Int(company)]
      if not gone.is_empty() { borrower.announce(campaign, "remove", gone, @minute) }
      borrower.open[campaign] = held.filter(person => not gone.has(person))
    }
  }
}

// Each open loan that each person may be in.
fn Model.places(self) -> Set<(Person, Company, Campaign)> {
  var places = Set<(Person, Company, Campaign)>()
  for company in Company.all {
    for campaign, _ in @borrowers[Int(company)].open {
      for person in Person.all {
        if @may_have(company, campaign, person) { places.add((person, company, campaign)) }
      }
    }
  }

  places
}

fn Model.change(edit self, list: Source, add: List<Person> = [], remove: List<Person> = []) {
  body = json.object().put("add", add.map(it => @id(it))).put("remove", remove.map(it => @id(it)))
  status = staff().post("/lists/{list.name}/members", body.finish()).status()
  (members, places) = (copy @members, @places())
  for person in add { @members.add((list, person)) }
  for person in remove { @members.swap_remove((list, person)) }

  people = add + remove
  (entered, left) = (@places().difference(places), places.difference(@places()))
  only_lends_someone = entered.any(entry => not left.any(exit => exit.0 == entry.0))
  only_adds = not add.is_empty() and not @has_lent_the_ineligible()
  news_to_import = people.count(person => {
    @night is some(night) and night.lists.has(list) and not night.edited.has((list, person))
  })

  // The simulated shortage is far more than a few megabytes.
  mostly_adds = @members.size - members.size + entered.size + news_to_import > 3 * left.size
  is_refused = @is_memory_short and (only_lends_someone or only_adds or mostly_adds)
  expect status == if is_refused { 507 } else { 200 }
  if is_refused {
    @members = members
  } else if edit @night is some(night) {
    for person in people { night.edited.add((list, person)) }
  }
}

fn Model.has_lent_the_ineligible(self) -> Bool {
  Company.all.any(company => @borrowers[Int(company)].open.any((campaign, held) => {
    held.any(person => not @may_have(company, campaign, person))
  }))
}

// These people were last known to consent at the start of that turn.
fn Model.consent(edit self, people: List<Person>, company: Company, purpose: Purpose, turn: Int) {
  skipped = people.filter(person => {
    @promises.any(
      promise => promise.at >= @turns[turn] and promise.covers(person, company, purpose)
    )
  })

  reply = grant_as_of(@turns[turn], company.name, people.map(it => @id(it)), purpose.name)
  expect reply.status() == if @is_memory_short { 507 } else { 200 }
  if @is_memory_short { return }
  expect reply.json_at("withdrawn_since") == json.encode(skipped.map(it => @id(it)))
  for person in people {
    if not skipped.has(person) { @consents.add((person, company, purpose)) }
  }
}

fn Model.all_consent(edit self, company: Company) {
  for purpose in Purpose.all { @consent(copy Person.all, company, purpose, @turns.size - 1) }
}

fn Model.withdraw(edit self, person: Person, from: Company?, purpose: Purpose?, as_of: Moment?) {
  (from_name, purpose_name) = (from.map(it => "{it.name}"), purpose.map(it => "{it.name}"))
  reply = withdraw_as_of(as_of, @id(person), from_name, purpose_name)
  expect reply.status() == 201

  began = @turns[@turns.size - 1]
  at = max(began, as_of else began)
  var promise = Promise { id: reply.text_at("id"), person, from, purpose, at }
  promise.consents_ended =
    @consents.count(((who, company, why)) => promise.covers(who, company, why))
  @consents.retain(((who, company, why)) => not promise.covers(who, company, why))
  @remove_the_ineligible()

  // It waits for every unacknowledged update that takes this person away, or that's a clear.
  for company in Company.all {
    for update in @borrowers[Int(company)].owed() {
      is_awaited = match update.campaign {
        some(campaign) => promise.covers(person, company, campaign.purpose)
          and update.kind != "add"
          and update.people.has(person)
        none => (from else company) == company
      }

      if is_awaited { promise.awaited.push((company, update.number)) }
      if is_awaited and update.kind != "clear" { promise.has_holder = true }
    }
  }

  @promises.push(promise)
}

// The clock moves by this many minutes at a time.
const tick = 40

// The loan ends halfway through a tick. The spec doesn't put two loans that end together in order,
// so each of a partner's gets a tick of its own.
fn Model.lend(edit self, company: Company, campaign: Campaign, ticks: Int) {
  edit borrower = @borrowers[Int(company)]
  is_new = not borrower.open.has(campaign) and not borrower.ended.has(campaign)
  var ends_at = @minute + ticks * tick - tick / 2
  while borrower.ends_at_minute.values().has(ends_at) { ends_at += tick }
  lasts = 1m * (ends_at - @minute)
  reply = lend(company.name, campaign.name, campaign.audience, campaign.purpose.name, lasts)
  expect reply.status() == if @is_memory_short { 507 } else if is_new { 201 } else { 409 }
  if reply.status() == 201 {
    borrower.open[campaign] = []
    borrower.ends_at_minute[campaign] = ends_at
    if reply.text_at("status") == "filling" { borrower.filling_since_minute[campaign] = @minute }
  }
}

fn Borrower.end(edit self, campaign: Campaign, minute: Int) {
  held = @open.swap_remove(campaign) else return
  @ended.add(campaign)
  _ = @filling_since_minute.swap_remove(campaign)
  @announce(campaign, "end", held, minute)
}

fn Model.end(edit self, company: Company, campaign: Campaign) {
  _ = end_loan(company.name, campaign.name)
  @borrowers[Int(company)].end(campaign, @minute)
}

fn Model.recall(edit self, company: Company) {
  expect recall(company.name).status() == 200
  edit borrower = @borrowers[Int(company)]
  for campaign in Campaign.all { borrower.end(campaign, @minute) }
  for edit update in borrower.updates {
    if update.kind == "add" { update.people = [] }
  }

  borrower.announce(none, "clear", [], @minute)
}

// The `early` partner collects before the server has had time to notice the clock.
fn Model.pass_time(edit self, early: Company?) {
  // An import's step comes later in a tick than a loan's end, and this keeps them in that order.
  minutes = if @is_applying() { tick / 2 + 5 } else { tick }
  move_clock(1m * minutes)
  @minute += minutes
  for edit borrower in @borrowers {
    for campaign, ends_at in copy borrower.ends_at_minute {
      if ends_at < @minute { borrower.end(campaign, @minute) }
    }
  }

  if early is some(company) and @borrowers[Int(company)].filling_since_minute.is_empty() {
    @collect(company)
  }

  wait(3s)
  if @is_applying() {
    move_clock(1m * (tick - minutes))
    @minute += tick - minutes
    wait(3s)
    @notice_imported()
  }

  for company in Company.all { @notice_filled(company) }
}

fn Model.open_import(edit self, lists: List<Source>) {
  name = "night-{@turns.size}"
  reply = open_import(name, lists.map(it => "{it.name}"))
  expect reply.status() == if @is_memory_short { 507 } else { 201 }
  if not @is_memory_short { @night = Night { name, lists } }
}

fn Model.work_on_import(edit self, edit rng: random.Rng) {
  @begin_turn()
  var night = copy @night else return @open_import(pick(edit rng, [
    [:buyers],
    [:returns],
    [:returns, :buyers],
    [:buyers, :returns],
  ]))

  if night.is_applying {
    if not @is_memory_short { @pass_time(early: none) }
    return
  }

  if rng.below(12) == 0 {
    expect cancel_import(night.name).status() == 200
    @night = none
    return
  }

  reply = if rng.below(3) > 0 {
    (list, people) = (pick(edit rng, night.lists), Person.all.filter(_ => rng.below(2) == 0))
    for person in people { night.loaded.add((list, person)) }
    load(night.name, list.name, people.map(it => @id(it)))
  } else {
    night.is_applying = true
    apply_import(night.name, night.lists.map(list => ("{list.name}", count_on(list, night.loaded))))
  }

  expect reply.status() == if @is_memory_short { 507 } else { 200 }
  if not @is_memory_short { @night = night }
  wait(3s)
}

fn count_on(list: Source, places: Set<(Source, Person)>) -> Int { places.count(it => it.0 == list) }

// The server chooses who changes when. But each person changes on every list at once, and by the
// end everyone has.
fn Model.notice_imported(edit self) {
  var night = copy @night else panic("one is applying")
  shown = staff().get("/imports/{night.name}")
  is_done = shown.text_at("status") == "done"
  actual = Source.all.map(list => members_of(list.name))
  for person in Person.all {
    if not is_done
        and Source.all.all(
          it => actual[Int(it)].contains(@id(person)) == @members.has((it, person))
        ) {
      continue
    }

    for list in night.lists {
      place = (list, person)
      if night.edited.has(place) or night.loaded.has(place) == @members.has(place) { continue }
      night.changed.add(place)
      if night.loaded.has(place) { @members.add(place) } else { @members.swap_remove(place) }
    }
  }

  for i, list in night.lists {
    expect shown.int_at("lists.{i}.loaded") == count_on(list, night.loaded)
    expect shown.int_at("lists.{i}.added")
      == count_on(list, night.changed.intersection(night.loaded))
    expect shown.int_at("lists.{i}.removed")
      == count_on(list, night.changed.difference(night.loaded))
  }

  @night = if is_done { none } else { some(night) }
  @remove_the_ineligible()
}

fn Model.check_lists(self) {
  for list in Source.all {
    people = Person.all.filter(person => @members.has((list, person)))
    expect members_of(list.name) == people.map(it => @id(it)).sorted().join(" ")
  }
}

// The slow server takes one step in each tick, so a loan is full by the second.
fn Model.notice_filled(edit self, company: Company) {
  edit filling = @borrowers[Int(company)].filling_since_minute
  for campaign, since in copy filling {
    status = staff().get("/partners/{company.name}/loans/{campaign.name}").text_at("status")
    if status == "active" {
      _ = filling.swap_remove(campaign)
    } else {
      expect status == "filling" and @minute - since < 2 * tick
    }
  }
}

// Usually it's the last update that the partner has, but it may be any number.
fn Model.collect_ahead(edit self, company: Company, edit rng: random.Rng) {
  borrower = @borrowers[Int(company)]
  after = if rng.below(2) == 0 { borrower.collected } else { rng.below(borrower.updates.size + 3) }
  @collect(company, after)
}

fn Model.collect(edit self, company: Company, after: Int? = none) {
  var borrower = copy @borrowers[Int(company)]
  received = match after {
    some(number) => updates_in(collect_after(borrower.client, number))
    none => collect(borrower.client)
  }

  for person in Person.all {
    if not borrower.stand_ins.has(person)
        and stand_in_of(@id(person), company.name) is some(stand_in) {
      borrower.stand_ins[person] = stand_in
    }
  }

  is_behind = borrower.owed().any(update => @minute - update.minute >= 60)
  for campaign in Campaign.all {
    held = copy borrower.open.get(campaign) else continue
    waiting = Person.all.filter(it => @may_have(company, campaign, it) and not held.has(it))
    space = reply_size - size_of(borrower.owed_after(after))
    size = largest_batch(waiting.size, company.min_batch, space)
    if is_behind or size == 0 or borrower.filling_since_minute.has(campaign) { continue }
    if @is_memory_short or @is_applying() { continue }      // Each audience names both lists.
    if (after else 0) > borrower.updates.size { continue }  // The reply would leave it out.

    // If they don't all fit, the server chooses who goes.
    sent = received.first_where(it => it.number == borrower.updates.size + 1)?.stand_ins else []
    chosen = waiting.filter(it => borrower.stand_ins.get(it) is some(name) and sent.has(name))
    expect chosen.size == size
    borrower.announce(campaign, "add", chosen, @minute)
    borrower.open[campaign] = held + chosen
  }

  var page = borrower.owed_after(after)
  while size_of(page) > reply_size { _ = page.pop() }
  expect received == page.map(update => Received {
    number: update.number,
    campaign: update.campaign.map(it => "{it.name}"),
    kind: update.kind,
    stand_ins: if update.kind == "end" { [] } else { borrower.disguise(update.people) },
  })

  for campaign, held in borrower.open {
    permitted = borrower.client.get("/feed/campaigns/{campaign.name}").json_at("items")
    expect permitted == json.encode(borrower.disguise(held))
  }

  for update in page {
    if update.number == borrower.collected + 1 { borrower.collected += 1 }
  }

  feed = borrower.client.get("/feed")
  expect feed.int_at("acknowledged") == borrower.acknowledged
  expect feed.int_at("last_update") == borrower.updates.size
  @borrowers[Int(company)] = borrower
}

fn Borrower.owed(self) -> [Expected] { @updates[@acknowledged..] }

fn Borrower.owed_after(self, after: Int?) -> List<Expected> {
  @owed().filter(update => update.number > (after else 0))
}

fn size_of(updates: [Expected]) -> Int {
  updates.sum(update => if update.kind is "end" | "clear" { 1 } else { update.people.size })
}

// A batch leaves either nobody behind, or enough for another.
fn largest_batch(waiting: Int, minimum: Int, space: Int) -> Int {
  for size in reverse minimum..min(waiting, space) + 1 {
    if size == waiting or waiting - size >= minimum { return size }
  }

  0
}

fn Borrower.disguise(self, people: [Person]) -> List<Text> {
  people.map(person => @stand_ins.get(person) else panic("it was looked up")).sorted()
}

fn Model.acknowledge(edit self, company: Company, count: Int) {
  edit borrower = @borrowers[Int(company)]
  unseen = json.object().put("through", borrower.collected + 1).finish()
  expect borrower.client.post("/feed/acknowledge", unseen).status() == 409

  borrower.acknowledged = min(borrower.acknowledged + count, borrower.collected)
  acknowledge(borrower.client, borrower.acknowledged)
}

fn Model.check_promises(self) {
  for promise in @promises {
    is_kept = promise.awaited.all(((it, number)) => @borrowers[Int(it)].acknowledged >= number)
    is_matched = promise.consents_ended > 0 or promise.has_holder
    report = staff().get("/withdrawals/{promise.id}")
    expect report.int_at("consents_ended") == promise.consents_ended
    expect report.text_at("status")
      == if not is_kept { "pending" } else if is_matched { "complete" } else { "unmatched" }
  }
}

// No two turns share a millisecond, so the model needn't break ties.
fn Model.begin_turn(edit self) {
  wait(1ms)
  @turns.push(now())
}

fn Model.set_memory_short(edit self, is_short: Bool) {
  runtime.simulate_memory_shortage(is_short)
  @is_memory_short = is_short
}

fn Model.act(edit self, edit rng: random.Rng) {
  @begin_turn()
  (company, campaign) = (pick(edit rng, Company.all), pick(edit rng, Campaign.all))
  (purpose, list) = (pick(edit rng, Purpose.all), pick(edit rng, Source.all))
  person = pick(edit rng, Person.all)
  people = if rng.below(2) == 0 { Person.all.filter(it => it != person) } else { [person] }

  // The simulated shortage is too deep for a loan to end by itself, so no time passes in it.
  match rng.below(if @is_memory_short { 21 } else { 24 }) {
    0..=2 if (rng.below(3) > 0) == (list is :buyers) => @change(list, add: people)
    0..=2 => @change(list, remove: people)
    3 => @change(list, add: Person.all.filter(it => not people.has(it)), remove: people)
    4 | 5 => @consent(people, company, purpose, @turns.size - 1)
    6 | 7 => @consent(people, company, purpose, rng.below(@turns.size))
    8 | 9 => @withdraw(
      person,
      pick(edit rng, [none, some(company)]),
      pick(edit rng, [none, some(purpose)]),
      as_of: pick(edit rng, [none, some(now() + pick(edit rng, [-1h, 100ms, 1m * tick]))]),
    )
    10 | 11 => @lend(company, campaign, pick(edit rng, [1, 2, 99]))
    12 => @end(company, campaign)
    13..=17 => @collect(company)
    18..=20 => @acknowledge(company, pick(edit rng, [1, 2, 99]))
    21 | 22 => @pass_time(early: pick(edit rng, [none, some(company)]))
    else => {
      kill()
      start([])
    }
  }

  @remove_the_ineligible()
}

test "the server agrees with a plain model" (seed: u64) with scenarios {
  set_time_limit(120s)
  compare_with_model(seed, has_imports: false)
}

// Imports hold additions back for much of the time, so they get a run of their own.
test "the server agrees with a plain model while imports come and go" (seed: u64) with scenarios {
  set_time_limit(120s)
  compare_with_model(seed, has_imports: true)
}

fn compare_with_model(seed: u64, has_imports: Bool) {
  with_slow_server(() => {
    for list in Source.all { add_list(list.name) }
    define_keepers()
    _ = define_audience("everyone", `{"union":[{"list":"buyers"},{"list":"returns"}]}`)
    _ = define_audience("returners", `{"intersection":[{"list":"buyers"},{"list":"returns"}]}`)
    var rng = random.new(seed), identifiers = numbered(Person.all.size)
    rng.shuffle(edit identifiers)
    var model = Model {
      identifiers,
      borrowers: Company.all.map(it => Borrower { client: add_partner(it.name, it.min_batch) }),
    }

    model.begin_turn()
    model.change(:buyers, add: copy Person.all)
    model.change(:returns, add: [:cy])
    for company in Company.all {
      // A loan that's made before anyone consents has nobody to fill in.
      if rng.below(3) == 0 { model.all_consent(company) }
      for campaign in Campaign.all {
        if rng.below(4) == 0 { continue }
        model.lend(company, campaign, pick(edit rng, [2, 4, 99]))
      }

      model.all_consent(company)
    }

    shortage_starts = rng.below(50)
    recall_turn = rng.below(80)  // There's at most one, since it leaves a partner little to do.
    for turn in 0..65 {
      model.set_memory_short(shortage_starts <= turn < shortage_starts + 15)
      if turn == recall_turn { model.recall(pick(edit rng, Company.all)) }
      model.act(edit rng)
      if rng.below(6) == 0 { model.collect_ahead(pick(edit rng, Company.all), edit rng) }
      if has_imports and rng.below(2) == 0 { model.work_on_import(edit rng) }
      model.check_lists()
      model.check_promises()
    }

    for _ in 0..12 {
      if model.is_applying() { model.pass_time(early: none) }
    }

    expect not model.is_applying()
    model.check_lists()
    for company in Company.all { model.collect(company) }
    stand_ins = model.borrowers.flat_map(borrower => borrower.stand_ins.values())
    expect Set.of(stand_ins).size == stand_ins.size
  })
}
