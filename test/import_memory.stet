// Fills the built server's memory by loading an import, and then by applying one. Removals have to
// reach the partner each time, and the imports have to give their memory back.
import exec
import json
import web
import ./built_server {
  Withdrawal, catch_up, post, register, show_import, start, try_post, wait_until,
}

const batch_size = 5_000

fn customers(batch: Int) -> List<Text> {
  List.filled_by(batch_size, i => "{batch}-{i}".pad_start(128, 'c'))
}

fn try_open(name: Str, list: Str) -> Bool {
  try_post("/imports", json.object().put("name", name).put("lists", [list]))
}

fn try_load(name: Str, batch: Int) -> Bool {
  piece = json.object().put("list", "buyers").put("customers", customers(batch))
  try_post("/imports/{name}/customers", piece)
}

fn try_apply(name: Str, batches: Int) -> Bool {
  sizes = json.object().put("buyers", batches * batch_size)
  try_post("/imports/{name}/apply", json.object().object("sizes", sizes))
}

fn lend(staff: web.Client, partner: Str, campaign: Str) {
  loan = json.object().put("campaign", campaign).put("audience", "buyers").put("purpose", "ads")
  post(staff, "/partners/{partner}/loans", loan.put("ends_at", Clock.now() + 24h))
}

fn grant(staff: web.Client, partner: Str, batch: Int) {
  body = json.object().put("partner", partner).put("purpose", "ads").put("as_of", Clock.now())
  post(staff, "/consents", body.put("customers", customers(batch)))
}

// Withdraws this customer of the first batch, and takes the next off the list.
fn remove_two(staff: web.Client, acme: web.Client, edit held: Set<Text>, first: Int) {
  size_before = held.size
  body = json.object().put("customer", customers(0)[first]).finish()
  id = staff.post_json<Withdrawal>("/withdrawals", body).id
  post(staff, "/lists/buyers/members", json.object().put("remove", [customers(0)[first + 1]]))
  catch_up(acme, "spring", edit held)
  if held.size != size_before - 2 { panic("the partner wasn't sent each removal") }
  if staff.get_json<Withdrawal>("/withdrawals/{id}").status != "complete" {
    panic("the withdrawal isn't complete")
  }
}

// Returns how many batches there was room for.
fn fill_by_loading(staff: web.Client, acme: web.Client, edit held: Set<Text>) -> Int {
  if not try_open("huge", "buyers") { panic("there's no room to begin with") }
  var batches = 0
  while try_load("huge", batches) { batches += 1 }
  remove_two(staff, acme, edit held, 0)

  // The import has to remember these removals, though they find nobody.
  var strangers = batches
  while try_post("/lists/buyers/members", json.object().put("remove", customers(strangers))) {
    strangers += 1
  }

  if strangers == batches { panic("a removal was refused as soon as memory was short") }
  everyone = customers(0) + customers(1)
  post(staff, "/lists/buyers/members", json.object().put("remove", everyone[4..]))
  catch_up(acme, "spring", edit held)
  if held.size != 2 { panic("the partner wasn't sent each removal") }
  post(staff, "/imports/huge/cancel", json.object())
  batches
}

// Bolt's loans each take the newcomers, until it's recalled.
fn fill_by_applying(staff: web.Client, acme: web.Client, edit held: Set<Text>) {
  bolt = register("bolt", min_batch: 1)
  for batch in 1..3 { grant(staff, "bolt", batch) }
  for i in 0..100 { lend(staff, "bolt", "{i}".pad_start(64, 'c')) }
  is_applied = try_open("wide", "buyers")
    and [0, 1, 2].all(batch => try_load("wide", batch))
    and try_apply("wide", 3)
  if not is_applied { panic("there's no room to begin with") }

  var probes = 0
  wait_until(() => {
    probes += 1
    not try_post("/lists", json.object().put("name", "probe-{probes}"))
  })

  remove_two(staff, acme, edit held, 2)
  if show_import("wide").status != "applying" { panic("the import didn't wait for room") }
  post(staff, "/partners/bolt/recall", json.object())
  var unused = Set<Text>()
  catch_up(bolt, "none", edit unused)
  wait_until(() => show_import("wide").status == "done")
}

fn main() {
  server = start(
    env: [
      exec.Variable { name: "STET_MEMORY", value: "200M" },
      exec.Variable { name: "STET_CORES", value: "2" },
    ],
    is_quiet: true,
  )

  staff = built_server.staff()
  acme = register("acme", min_batch: 1)
  post(staff, "/lists", json.object().put("name", "buyers"))
  post(staff, "/lists/buyers/members", json.object().put("add", customers(0)))
  formula = json.object().put("list", "buyers")
  post(staff, "/audiences", json.object().put("name", "buyers").object("formula", formula))
  lend(staff, "acme", "spring")
  grant(staff, "acme", 0)
  var held = Set<Text>()
  catch_up(acme, "spring", edit held)

  batches = fill_by_loading(staff, acme, edit held)
  wait_until(() => try_open("again", "buyers"))
  for batch in 0..batches * 3 / 4 { wait_until(() => try_load("again", batch)) }
  post(staff, "/imports/again/cancel", json.object())

  fill_by_applying(staff, acme, edit held)
  if exec.stop(server, :term, 10s) is not :exited(0) { panic("the server didn't stop cleanly") }
}
