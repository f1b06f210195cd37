// Sends the built server its largest requests, with the longest names and the longest formula, and
// kills it between a withdrawal and its acknowledgement. Then it makes the widest import,
// and the largest recall.
import exec
import json { Json }
import web
import ./built_server { Withdrawal, catch_up, post, register, show_import, start, wait_until }

data Partner is Json { last_update: Int }
data ListPart is Json { list: Text }

// Loads the customers for every list. The last list lacks them, and the first of them has
// withdrawn.
fn try_widest_import(partner: web.Client, name: Str, lists: [Text], customers: [Text]) {
  staff = built_server.staff()
  post(staff, "/imports", json.object().put("name", name).put("lists", lists))
  var sizes = json.object()
  for list in lists {
    piece = json.object().put("list", list).put("customers", customers)
    post(staff, "/imports/{name}/customers", piece)
    sizes = sizes.put(list, customers.size)
  }

  post(staff, "/imports/{name}/apply", json.object().object("sizes", sizes))
  wait_until(() => show_import(name).status == "done")
  var held = Set<Text>()
  catch_up(partner, name, edit held)
  if held.size != 9_999 { panic("the partner wasn't sent everyone who was imported") }
}

// The partner has one open loan, and gets as many more as there may be.
fn try_largest_recall(partner: web.Client, name: Str) {
  staff = built_server.staff()
  for i in 1..1_000 {
    loan = json.object().put("campaign", "{i}".pad_start(64, 'c')).put("audience", name)
    post(
      staff,
      "/partners/{name}/loans",
      loan.put("purpose", "ads").put("ends_at", Clock.now() + 24h),
    )
  }

  before = staff.get_json<Partner>("/partners/{name}")
  after = staff.post_json<Partner>("/partners/{name}/recall", json.object().finish())
  if after.last_update != before.last_update + 1_001 { panic("the recall didn't end every loan") }

  body = json.object().put("customer", "stranger").put("as_of", Clock.now() + 24h)
  withdrawal = staff.post_json<Withdrawal>("/withdrawals", body.finish())
  if withdrawal.status != "pending" { panic("the withdrawal doesn't await the clear") }

  var held = Set<Text>()
  held.add("someone")
  catch_up(partner, "forgotten", edit held)
  if not held.is_empty() { panic("the partner wasn't sent the clear") }
  if staff.get_json<Withdrawal>("/withdrawals/{withdrawal.id}").status != "unmatched" {
    panic("the stranger's withdrawal isn't unmatched")
  }
}

fn main() {
  var server = start()
  staff = built_server.staff()
  customers = List.filled_by(10_000, i => "{i}".pad_start(128, 'c'))
  lists = List.filled_by(20, i => "{i}".pad_start(64, 'l'))
  name = "n".repeat(64)

  for list in lists {
    post(staff, "/lists", json.object().put("name", list))
    post(staff, "/lists/{list}/members", json.object().put("add", customers))
  }

  formula = json.object().put("intersection", lists.map(list => ListPart { list }))
  post(staff, "/audiences", json.object().put("name", name).object("formula", formula))
  partner = register(name, min_batch: 5_000)

  loan = json.object().put("campaign", name).put("audience", name).put("purpose", name)
  post(staff, "/partners/{name}/loans", loan.put("ends_at", Clock.now() + 24h))
  consent = json.object().put("partner", name).put("purpose", name).put("as_of", Clock.now())
  post(staff, "/consents", consent.put("customers", customers))

  var held = Set<Text>()
  catch_up(partner, name, edit held)
  if held.size != 10_000 { panic("the partner wasn't sent everyone") }

  withdrawal = staff.post_json<Withdrawal>(
    "/withdrawals",
    json.object().put("customer", customers[0]).finish(),
  )
  post(staff, "/lists/{lists[19]}/members", json.object().put("remove", customers))
  _ = exec.stop(server, :kill, 0s)
  server = start()
  if staff.get_json<Withdrawal>("/withdrawals/{withdrawal.id}").status != "pending" {
    panic("the withdrawal is complete too soon")
  }

  catch_up(partner, name, edit held)
  if not held.is_empty() { panic("the partner still holds someone") }
  if staff.get_json<Withdrawal>("/withdrawals/{withdrawal.id}").status != "complete" {
    panic("the withdrawal isn't complete")
  }

  try_widest_import(partner, name, lists, customers)
  try_largest_recall(partner, name)
  if exec.stop(server, :term, 10s) is not :exited(0) { panic("the server didn't stop cleanly") }
}
