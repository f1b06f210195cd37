// Helpers for the scripts that run short of memory. The shop lends `buyers` minus `returns` to
// acme.
import exec
import json { Json }
import web
import ./built_server { collect, post, register, staff, try_post, wait_until }

data ListPart is Json { list: Text }
data Loan is Json { status: Text }

// Each name has a data folder of its own, in DATA if that's set.
pub fn start(name: Str, memory: Str = "256M") -> exec.Child {
  built_server.start(
    env: [
      exec.Variable { name: "DATA", value: "{Env.get("DATA") else "."}/{name}" },
      exec.Variable { name: "STET_MEMORY", value: memory },
      exec.Variable { name: "STET_CORES", value: "2" },
    ],
    is_quiet: true,
  )
}

pub fn kill(server: exec.Child) { _ = exec.stop(server, :kill, 0s) }

pub fn check(is_so: Bool, what: Str) {
  if not is_so { panic("it isn't true that {what}") }
}

// From `from` up to `to`, as in "c0" and "c1".
pub fn named(prefix: Str, from: Int, to: Int) -> List<Text> {
  List.filled_by(to - from, i => "{prefix}{from + i}")
}

// These are as long as an identifier can be, so they fill the memory soonest.
pub fn long_names(batch: Int, count: Size) -> List<Text> {
  List.filled_by(count, i => "{batch}-{i}".pad_end(128, 's'))
}

// Acme's own copy of each campaign.
pub data Acme { client: web.Client, held: Map<Text, Set<Text>> = Map() }

pub fn open() -> Acme {
  for list in ["buyers", "returns", "other"] {
    post(staff(), "/lists", json.object().put("name", list))
  }

  parts = [ListPart { list: "buyers" }, ListPart { list: "returns" }]
  for (name, formula) in [
    ("keepers", json.object().put("difference", parts)),
    ("everyone", json.object().put("union", parts)),
    ("returns", json.object().put("list", "returns")),
  ] {
    post(staff(), "/audiences", json.object().put("name", name).object("formula", copy formula))
  }

  Acme { client: register("acme", min_batch: 1) }
}

// Returns false if there's no room.
pub fn try_edit(list: Str, add: [Text] = [], remove: [Text] = []) -> Bool {
  try_post("/lists/{list}/members", json.object().put("add", add).put("remove", remove))
}

pub fn add(list: Str, customers: [Text]) {
  for piece in customers.chunks(10_000) { check(try_edit(list, add: piece), "the list has room") }
}

// Adds strangers to a list that no audience names, until memory is short.
pub fn fill_memory() {
  var batch = 0
  while try_edit("other", add: long_names(batch, 5_000)) { batch += 1 }
}

pub fn grant(customers: [Text]) {
  for piece in customers.chunks(10_000) {
    body = json.object().put("partner", "acme").put("purpose", "ads").put("as_of", Clock.now())
    post(staff(), "/consents", body.put("customers", piece))
  }
}

pub fn try_lend(campaign: Str, audience: Str) -> Bool {
  loan = json.object().put("campaign", campaign).put("audience", audience).put("purpose", "ads")
  try_post("/partners/acme/loans", loan.put("ends_at", Clock.now() + 24h))
}

pub fn lend(campaigns: [Text], audience: Str = "keepers") {
  for campaign in campaigns {
    check(try_lend(campaign, audience), "the loan has room")
    wait_until(() => staff().get_json<Loan>("/partners/acme/loans/{campaign}").status == "active")
  }
}

pub fn try_withdraw(customer: Str) -> Bool {
  try_post("/withdrawals", json.object().put("customer", customer))
}

// Opens an import of one list, and loads these customers.
pub fn load(name: Str, list: Str, customers: [Text]) {
  post(staff(), "/imports", json.object().put("name", name).put("lists", [list]))
  for piece in customers.chunks(10_000) {
    body = json.object().put("list", list).put("customers", piece)
    post(staff(), "/imports/{name}/customers", body)
  }
}

pub fn try_apply(name: Str, list: Str, size: Int) -> Bool {
  try_post("/imports/{name}/apply", json.object().object("sizes", json.object().put(list, size)))
}

// Collects, applies and acknowledges until a reply has no updates. Any refusal ends the script.
pub fn Acme.catch_up(edit self) {
  loop {
    updates = collect(@client, json.object())
    last = updates.last() else return
    for update in updates {
      campaign = update.campaign else panic("these scripts recall nobody")
      edit held = @held.get_or_insert(campaign, Set())
      if update.kind == "end" { held = Set() }
      for stand_in in update.stand_ins {
        fits = if update.kind == "add" { held.add(stand_in) } else { held.swap_remove(stand_in) }
        check(fits, "an update fits those before it")
      }
    }

    post(@client, "/feed/acknowledge", json.object().put("through", last.number))
  }
}

data Holder { stand_in: Text }
data Customer is Json { holders: List<Holder> }

// These customers have to be on loan.
pub fn stand_ins_of(customers: [Text]) -> Set<Text> {
  Set.of(
    customers.map(it => copy staff().get_json<Customer>("/customers/{it}").holders[0].stand_in)
  )
}

pub fn Acme.holds_any(self, campaigns: [Text], stand_ins: Set<Text>) -> Bool {
  campaigns.any(campaign => @held.get(campaign) is some(held) and held.has_any(stand_ins))
}
