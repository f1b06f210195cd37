// Helpers for the tests that run the real server on a simulated network, disk and clock.
import json { Json }
import random
import server/scenarios {
  Reply, TestClient, as_user, becomes_true, checkpoint, main_host, send_sigterm, start, wait,
}
import ./main

pub const staff_token = "a-long-token-for-the-staff"

pub fn with_server(scene: fn()) {
  scenarios.run(main.main, settings: ["STAFF_TOKENS=mia:{staff_token}"], scene)
}

pub type Backup = Map<Text, List<u8>>

// Stops the server, copies its files and starts it again.
pub fn back_up() -> Backup {
  send_sigterm()
  files = main_host().edit_disk(disk => copy disk.files)
  start([])
  files
}

pub fn restore(backup: Backup) {
  send_sigterm()
  main_host().edit_disk(disk => { disk.files = copy backup })
  start([])
}

pub fn staff() -> TestClient {
  as_user("mia").with_header("authorization", "Bearer {staff_token}")
}

pub fn add_list(name: Str) {
  expect staff().post("/lists", json.object().put("name", name).finish()).status() == 201
}

pub fn change_list(name: Str, add: List<Text> = [], remove: List<Text> = []) -> Reply {
  body = json.object().put("add", add).put("remove", remove).finish()
  reply = staff().post("/lists/{name}/members", body)
  expect reply.status() == 200
  reply
}

// Its customers in order, with spaces between them.
pub fn members_of(list: Str) -> Text {
  json.decode<List<Text>>(staff().get("/lists/{list}/members").json_at("items")).join(" ")
}

pub fn open_import(name: Str, lists: List<Text>) -> Reply {
  staff().post("/imports", json.object().put("name", name).put("lists", lists).finish())
}

pub fn load(name: Str, list: Str, customers: List<Text>) -> Reply {
  body = json.object().put("list", list).put("customers", customers)
  staff().post("/imports/{name}/customers", body.finish())
}

pub fn apply_import(name: Str, sizes: List<(Text, Int)>) -> Reply {
  staff().post("/imports/{name}/apply", json.object().put("sizes", Map.of_pairs(sizes)).finish())
}

pub fn import_status(name: Str) -> Text { staff().get("/imports/{name}").text_at("status") }

pub fn finish(name: Str) {
  expect becomes_true(10s, () => import_status(name) == "done")
}

pub fn cancel_import(name: Str) -> Reply { staff().post("/imports/{name}/cancel", "") }

pub fn define_audience(name: Str, formula: Str) -> Reply {
  staff().post("/audiences", "\{\"name\":\"{name}\",\"formula\":{formula}}")
}

// The buyers who haven't returned an order.
pub const keepers = `{"difference":[{"list":"buyers"},{"list":"returns"}]}`

pub fn define_keepers() { expect define_audience("keepers", keepers).status() == 201 }

// Returns the partner's client.
pub fn add_partner(name: Str, min_batch: Int = 1, acknowledge_within: Duration = 1h) -> TestClient {
  terms = json.object()
    .put("name", name)
    .put("min_batch", min_batch)
    .put("acknowledge_within_seconds", acknowledge_within.seconds())
  key = staff().post("/partners", terms.finish()).text_at("key")
  as_user(name).with_header("authorization", "Bearer {key}")
}

// The server's time.
pub fn now() -> Moment { Moment.from_ms(checkpoint().at) }

pub fn grant_as_of(
  as_of: Moment,
  partner: Str,
  customers: List<Text>,
  purpose: Str = "ads",
) -> Reply {
  body = json.object().put("partner", partner).put("purpose", purpose).put("as_of", as_of)
  staff().post("/consents", body.put("customers", customers).finish())
}

pub fn withdraw_as_of(
  as_of: Moment?,
  customer: Str,
  partner: Text? = none,
  purpose: Text? = none,
) -> Reply {
  var body = json.object().put("customer", customer).put("partner", partner).put("purpose", purpose)
  if as_of is some(time) { body = body.put("as_of", time) }
  staff().post("/withdrawals", body.finish())
}

pub fn withdraw(customer: Str, partner: Text? = none, purpose: Text? = none) -> Reply {
  reply = withdraw_as_of(none, customer, partner, purpose)
  expect reply.status() == 201
  reply
}

// What staff are now shown of this withdrawal.
pub fn report(withdrawal: Reply) -> Reply { staff().get("/withdrawals/{withdrawal.text_at("id")}") }

pub fn status(withdrawal: Reply) -> Text { report(withdrawal).text_at("status") }

pub fn recall(partner: Str) -> Reply { staff().post("/partners/{partner}/recall", "") }

pub fn grant(partner: Str, customers: List<Text>, purpose: Str = "ads") {
  wait(1ms)  // A withdrawal in the same millisecond would win.
  expect grant_as_of(now(), partner, customers, purpose).int_at("granted") == customers.size
}

pub fn pick<T: Copy>(edit rng: random.Rng, choices: [T]) -> T { choices[rng.below(choices.size)] }

pub fn numbered(count: Size) -> List<Text> { List.filled_by(count, i => "customer-{i}") }

// Makes the list "buyers", and an audience of just that list, with the same name.
pub fn set_up_buyers(customers: List<Text>) {
  add_list("buyers")
  _ = change_list("buyers", add: customers)
  expect define_audience("buyers", `{"list":"buyers"}`).status() == 201
}

pub fn lend(
  partner: Str,
  campaign: Str,
  audience: Str = "buyers",
  purpose: Str = "ads",
  lasts: Duration = 720h,
) -> Reply {
  body = json.object().put("campaign", campaign).put("audience", audience).put("purpose", purpose)
  staff().post("/partners/{partner}/loans", body.put("ends_at", now() + lasts).finish())
}

pub fn end_loan(partner: Str, campaign: Str) -> Reply {
  staff().post("/partners/{partner}/loans/{campaign}/end", "")
}

// Lends c1 to c25000, who all consent, to each of these partners for the campaign "spring".
pub fn lend_25_000_buyers(partners: List<Text>) {
  set_up_buyers([])
  for piece in List.filled_by(25_000, i => "c{i + 1}").chunks(10_000) {
    _ = change_list("buyers", add: copy piece)
    for partner in partners { grant(partner, copy piece) }
  }

  for partner in partners { _ = lend(partner, "spring") }
  wait(1s)
  for partner in partners {
    expect staff().get("/partners/{partner}/loans/spring").text_at("status") == "active"
  }
}

// Lends these buyers, who all consent, to a new partner for the campaign "spring".
pub fn lend_buyers(
  partner: Str,
  customers: List<Text>,
  min_batch: Int = 1,
  lasts: Duration = 720h,
) -> TestClient {
  client = add_partner(partner, min_batch)
  set_up_buyers(customers)
  grant(partner, customers)
  expect lend(partner, "spring", lasts: lasts).status() == 201
  client
}

// Acme has acknowledged update 1, which adds Ann and Bo. Cy consents too, but isn't on the list.
pub fn lend_ann_and_bo() -> TestClient {
  acme = lend_buyers("acme", ["ann", "bo"])
  grant("acme", ["cy"])
  expect summary(catch_up(acme)) == "1 add 2"
  acme
}

// Acme has acknowledged update 1, which adds Ann and Bo. They're the buyers who aren't in returns,
// as Cy is. Di and Ed consent too.
pub fn lend_keepers(min_batch: Int = 1) -> TestClient {
  acme = add_partner("acme", min_batch)
  set_up_buyers(["ann", "bo", "cy"])
  add_list("returns")
  _ = change_list("returns", add: ["cy"])
  define_keepers()
  expect lend("acme", "spring", "keepers").status() == 201
  grant("acme", ["ann", "bo", "cy", "di", "ed"])
  expect summary(catch_up(acme)) == "1 add 2"
  acme
}

// These buyers all consent, and nobody is in returns. Acme has yet to collect them, and has a day
// to acknowledge each update.
pub fn lend_uncollected(buyers: List<Text> = ["ann", "bo"]) -> TestClient {
  acme = add_partner("acme", acknowledge_within: 24h)
  set_up_buyers(copy buyers)
  add_list("returns")
  define_keepers()
  grant("acme", buyers)
  expect lend("acme", "spring", "keepers").status() == 201
  acme
}

// Its right sizes are 3 and 1.
pub fn load_night() {
  expect open_import("night", ["buyers", "returns"]).status() == 201
  expect load("night", "buyers", ["bo", "di"]).status() == 200
  expect load("night", "buyers", ["di", "ed"]).status() == 200
  expect load("night", "returns", ["ed"]).status() == 200
}

data Holder is Json { partner: Text, stand_in: Text }

// This is none unless the partner may hold the customer.
pub fn stand_in_of(customer: Str, partner: Str) -> Text? {
  holders = json.decode<List<Holder>>(staff().get("/customers/{customer}").json_at("holders"))
  holders.first_where(holder => holder.partner == partner)?.stand_in
}

pub data Received is Json { number: Int, campaign: Text?, kind: Text, stand_ins: List<Text> }

pub fn updates_in(reply: Reply) -> List<Received> {
  json.try_decode<List<Received>>(reply.json_at("updates")) else panic("these aren't updates")
}

pub fn collect(partner: TestClient) -> List<Received> {
  updates_in(partner.post("/feed/collect", ""))
}

pub fn collect_after(partner: TestClient, after: Int) -> Reply {
  partner.post("/feed/collect", json.object().put("after", after).finish())
}

pub fn acknowledge(partner: TestClient, through: Int) {
  expect partner.post("/feed/acknowledge", json.object().put("through", through).finish()).status()
    == 204
}

// Collects and acknowledges until there's nothing more.
pub fn catch_up(partner: TestClient) -> List<Received> {
  var all = List<Received>()
  loop {
    page = collect(partner)
    acknowledge(partner, page.last()?.number else return all)
    all += page
  }
}

// Each update's number, kind and size, as in "1 add 3, 2 remove 1".
pub fn summary(updates: [Received]) -> Text {
  updates.map(update => "{update.number} {update.kind} {update.stand_ins.size}").join(", ")
}

pub fn shown_in(reply: Reply) -> Text { summary(updates_in(reply)) }

// The updates that are owed, as in "2 remove ann in spring, 3 add cy di in spring".
pub fn told(acme: TestClient) -> Text {
  collect(acme)
    .map(update => {
      who = ["ann", "bo", "cy", "di", "ed", "fay"].filter(customer => {
        stand_in_of(customer, "acme") is some(stand_in) and update.stand_ins.has(stand_in)
      })

      expect who.size == update.stand_ins.size
      "{update.number} {update.kind} {who.join(" ")} in {update.campaign else ""}"
    })
    .join(", ")
}
