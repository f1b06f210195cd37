// Helpers for the scripts in test/ and slow/. They run the built server, and act as the shop's
// staff and its partners. A function named try_… returns false if there's no room, and any other
// refusal ends the script.
import exec
import json { Json }
import settings
import tasks
import web

pub fn check(is_so: Bool, what: Str) {
  if not is_so { panic("it isn't true that {what}") }
}

pub fn wait_until<E>(is_done: fn() -> Bool fails E) {
  for _ in 0..600 {
    if is_done() { return }
    _ = tasks.sleep(100ms)
  }

  panic("it didn't happen in a minute")
}

// From `from` up to `to`, as in "c0" and "c1".
pub fn named(prefix: Str, from: Int, to: Int) -> List<Text> {
  List.filled_by(to - from, i => "{prefix}{from + i}")
}

// These are as long as an identifier can be, so they fill the memory soonest.
pub fn long_names(batch: Int, count: Size) -> List<Text> {
  List.filled_by(count, i => "{batch}-{i}".pad_end(128, 's'))
}

// The server

const staff_token = "a-long-token-for-the-staff"

// Each name has a data folder of its own, in DATA if that's set. A server whose `memory` is limited
// gets two cores, so that it fills at the same point on any machine.
pub fn start(name: Str, memory: Text? = none, shows_log: Bool = false) -> exec.Child {
  var env: List<exec.Variable> = [
    exec.Variable { name: "DATA", value: "{Env.get("DATA") else "."}/{name}" },
    exec.Variable { name: "STAFF_TOKENS", value: "mia:{staff_token}" },
  ]

  if memory is some(limit) {
    env.push(exec.Variable { name: "STET_MEMORY", value: limit })
    env.push(exec.Variable { name: "STET_CORES", value: "2" })
  }

  program = settings.program("PROGRAM") else panic("PROGRAM isn't set")
  options = exec.Start {
    output: :pipe,
    error: if shows_log { :inherit } else { :discard },
    overrides: exec.any_environment(),
    env,
  }

  :started(server) = exec.start(program, options) else panic("the server didn't start")
  check(Exec.stream(server, :output)?.next() is not none, "the server starts")
  server
}

pub fn stop(server: exec.Child) {
  check(exec.stop(server, :term, 10s) is :exited(0), "the server stops cleanly")
}

pub fn crash(server: exec.Child) { _ = exec.stop(server, :kill, 0s) }

fn client_with(token: Str) -> web.Client {
  url = settings.url("URL") else panic("URL isn't set")
  web.Client { site: web.site(url), auth: web.bearer_from_secret(token, url) }
}

// The staff

pub fn staff() -> web.Client { client_with(staff_token) }

fn post(path: Url, take body: json.Writer = json.object()) {
  _ = staff().post(path, :json(body.finish()))
}

fn try_post(path: Url, take body: json.Writer) -> Bool {
  request = web.Request { method: "POST", body: :json(body.finish()) }
  match staff().send(path, request).status() {
    some(200 | 201) => true
    some(507) => false
    else => panic("a write was neither saved nor refused for room")
  }
}

// Makes the lists and audiences that most scripts use, and returns the partner acme.
pub fn open_shop() -> Partner {
  for list in ["buyers", "returns", "other"] { add_list(list) }
  for list in ["buyers", "returns"] { define_audience_of(list) }
  define_audience("keepers", "difference", ["buyers", "returns"])
  define_audience("everyone", "union", ["buyers", "returns"])
  register("acme")
}

pub fn try_add_list(name: Str) -> Bool { try_post("/lists", json.object().put("name", name)) }

pub fn add_list(name: Str) { check(try_add_list(name), "there's room for a list") }

pub fn try_edit(list: Str, add: [Text] = [], remove: [Text] = []) -> Bool {
  try_post("/lists/{list}/members", json.object().put("add", add).put("remove", remove))
}

pub fn add(list: Str, customers: [Text]) {
  for piece in customers.chunks(10_000) { check(try_edit(list, add: piece), "the list has room") }
}

pub fn remove(list: Str, customers: [Text]) {
  check(try_edit(list, remove: customers), "a removal is accepted")
}

// Adds strangers to a list that no audience names, until memory is short.
pub fn fill_memory() {
  for batch in 0..1_000 {
    if not try_edit("other", add: long_names(batch, 5_000)) { return }
  }

  panic("the memory never filled")
}

data ListPart is Json { list: Text }

pub fn define_audience(name: Str, operator: Str, lists: [Text]) {
  formula = json.object().put(operator, lists.map(list => ListPart { list }))
  post("/audiences", json.object().put("name", name).object("formula", formula))
}

// The audience is just this list, and has its name.
pub fn define_audience_of(list: Str) {
  post("/audiences", json.object().put("name", list).put("formula", ListPart { list }))
}

pub fn try_grant(partner: Str, customers: [Text], purpose: Str = "ads") -> Bool {
  body = json.object().put("partner", partner).put("purpose", purpose).put("as_of", Clock.now())
  try_post("/consents", body.put("customers", customers))
}

pub fn grant(partner: Str, customers: [Text], purpose: Str = "ads") {
  for piece in customers.chunks(10_000) {
    check(try_grant(partner, piece, purpose), "there's room for the consents")
  }
}

pub fn try_lend(
  partner: Str,
  campaign: Str,
  audience: Str,
  purpose: Str = "ads",
  lasts: Duration = 24h,
) -> Bool {
  loan = json.object().put("campaign", campaign).put("audience", audience).put("purpose", purpose)
  try_post("/partners/{partner}/loans", loan.put("ends_at", Clock.now() + lasts))
}

// The loan may still be filling when this returns.
pub fn lend(
  partner: Str,
  campaign: Str,
  audience: Str,
  purpose: Str = "ads",
  lasts: Duration = 24h,
) {
  check(try_lend(partner, campaign, audience, purpose, lasts), "there's room for the loan")
}

pub fn lend_and_fill(partner: Str, campaigns: [Text], audience: Str) {
  for campaign in campaigns {
    lend(partner, campaign, audience)
    wait_for_loan(partner, campaign, "active")
  }
}

pub data Loan is Json { status: Text, sent: Int }

pub fn show_loan(partner: Str, campaign: Str) -> Loan {
  staff().get_json<Loan>("/partners/{partner}/loans/{campaign}")
}

pub fn wait_for_loan(partner: Str, campaign: Str, status: Str) {
  wait_until(() => show_loan(partner, campaign).status == status)
}

pub fn end_loan(partner: Str, campaign: Str) { post("/partners/{partner}/loans/{campaign}/end") }

pub fn try_withdraw(customer: Str) -> Bool {
  try_post("/withdrawals", json.object().put("customer", customer))
}

pub data Withdrawal is Json { id: Text, status: Text }

pub fn withdraw(customer: Str, partner: Text? = none, as_of: Moment? = none) -> Withdrawal {
  body = json.object().put("customer", customer).put("partner", partner).put("as_of", as_of)
  staff().post_json<Withdrawal>("/withdrawals", body.finish())
}

pub fn status_now(withdrawal: Withdrawal) -> Text {
  staff().get_json<Withdrawal>("/withdrawals/{withdrawal.id}").status
}

data Holder { stand_in: Text }
data Customer is Json { holders: List<Holder> }

// These customers have to be on loan.
pub fn stand_ins_of(customers: [Text]) -> Set<Text> {
  Set.of(
    customers.map(it => copy staff().get_json<Customer>("/customers/{it}").holders[0].stand_in)
  )
}

pub fn try_open_import(name: Str, lists: [Text]) -> Bool {
  try_post("/imports", json.object().put("name", name).put("lists", lists))
}

pub fn open_import(name: Str, lists: [Text]) {
  check(try_open_import(name, lists), "there's room to open an import")
}

pub fn try_load(name: Str, list: Str, customers: [Text]) -> Bool {
  try_post("/imports/{name}/customers", json.object().put("list", list).put("customers", customers))
}

pub fn load(name: Str, list: Str, customers: [Text]) {
  for piece in customers.chunks(10_000) {
    check(try_load(name, list, piece), "the import has room")
  }
}

pub fn try_apply(name: Str, sizes: List<(Text, Int)>) -> Bool {
  try_post("/imports/{name}/apply", json.object().put("sizes", Map.of_pairs(sizes)))
}

pub fn apply_import(name: Str, sizes: List<(Text, Int)>) {
  check(try_apply(name, sizes), "there's room for the import's removals")
}

pub fn cancel_import(name: Str) { post("/imports/{name}/cancel") }

pub data Counts { loaded: Int, added: Int, removed: Int }
pub data Import is Json { status: Text, lists: List<Counts> }

pub fn show_import(name: Str) -> Import { staff().get_json<Import>("/imports/{name}") }

pub fn wait_for_import(name: Str) { wait_until(() => show_import(name).status == "done") }

// The partners

pub data Partner {
  name: Text,
  client: web.Client,
  held: Map<Text, Set<Text>> = Map(),  // its own copy of each campaign
  applied: Int = 0,                    // the number of the last update in that
  is_recalled: Bool = false,
}

data Registered is Json { key: Text }

pub fn register(name: Str, min_batch: Int = 1) -> Partner {
  terms = json.object().put("name", name).put("min_batch", min_batch)
  body = terms.put("acknowledge_within_seconds", 3_600).finish()
  Partner { name, client: client_with(staff().post_json<Registered>("/partners", body).key) }
}

pub data Feed is Json { last_update: Int, acknowledged: Int }

pub fn recall(edit partner: Partner) -> Feed {
  partner.is_recalled = true
  staff().post_json<Feed>("/partners/{partner.name}/recall", json.object().finish())
}

pub fn Partner.feed(self) -> Feed { @client.get_json<Feed>("/feed") }

pub data Update is Json { number: Int, campaign: Text?, kind: Text, stand_ins: List<Text> }
data Collected is Json { updates: List<Update> }

fn Partner.apply(edit self, update: Update) {
  check(update.number == @applied + 1, "no update is skipped or repeated")
  @applied = update.number
  if update.kind == "clear" {
    check(@is_recalled, "only a recall brings a clear")
    for campaign in @held.keys() { @held[campaign] = Set() }
    return
  }

  campaign = update.campaign else panic("only a clear has no campaign")
  edit held = @held.get_or_insert(campaign, Set())
  if update.kind == "end" { held = Set() }
  for stand_in in update.stand_ins {
    fits = if update.kind == "add" { held.add(stand_in) } else { held.swap_remove(stand_in) }
    check(fits, "an update fits those before it")
  }
}

fn Partner.collect(edit self, take body: json.Writer) -> List<Update> {
  updates = @client.post_json<Collected>("/feed/collect", body.finish()).updates
  for update in updates { @apply(update) }
  updates
}

pub fn Partner.acknowledge(self) {
  _ = @client.post("/feed/acknowledge", :json(json.object().put("through", @applied).finish()))
}

// Collects, applies and acknowledges one reply, and returns its updates.
pub fn Partner.take_page(edit self) -> List<Update> {
  updates = @collect(json.object())
  if not updates.is_empty() { @acknowledge() }
  updates
}

pub fn Partner.catch_up(edit self) {
  while not @take_page().is_empty() {}
}

// Collects and applies every update, but acknowledges none. Returns how many stand-ins were added,
// and how many were removed.
pub fn Partner.collect_ahead(edit self) -> (Int, Int) {
  var added = 0, removed = 0
  loop {
    updates = @collect(json.object().put("after", @applied))
    if updates.is_empty() { return (added, removed) }
    for update in updates {
      if update.kind == "add" {
        added += update.stand_ins.size
      } else {
        removed += update.stand_ins.size
      }
    }
  }
}

pub fn Partner.count_in(self, campaign: Str) -> Size {
  @held.get(campaign)?.size else panic("no update has named that campaign")
}

pub fn Partner.holds_any(self, campaigns: [Text], stand_ins: Set<Text>) -> Bool {
  campaigns.any(campaign => @held.get(campaign) is some(held) and held.has_any(stand_ins))
}
