// Sends the built server its largest requests, with the longest names and the longest formula, and
// kills it between a withdrawal and its acknowledgement.
import exec
import json { Json }
import ./built_server { Withdrawal, catch_up, post, register, start }

data ListPart is Json { list: Text }

fn main() {
  var server = start()
  staff = built_server.staff()
  customers = List.filled_by(10_000, i => "{i}".pad_start(128, 'c'))
  lists = List.filled_by(20, i => "{i}".pad_start(64, 'l'))
  name = "n".repeat(64)

  for list in lists {
    post(staff, "/lists", json.object().put("name", list))
    post(staff, "/lists/{list}/members", json.object().put("add", customers))
  }

  formula = json.object().put("intersection", lists.map(list => ListPart { list }))
  post(staff, "/audiences", json.object().put("name", name).object("formula", formula))
  partner = register(name, min_batch: 5_000)

  loan = json.object().put("campaign", name).put("audience", name).put("purpose", name)
  post(staff, "/partners/{name}/loans", loan.put("ends_at", Clock.now() + 24h))
  consent = json.object().put("partner", name).put("purpose", name).put("as_of", Clock.now())
  post(staff, "/consents", consent.put("customers", customers))

  var held = Set<Text>()
  catch_up(partner, name, edit held)
  if held.size != 10_000 { panic("the partner wasn't sent everyone") }

  withdrawal = staff.post_json<Withdrawal>(
    "/withdrawals",
    json.object().put("customer", customers[0]).finish(),
  )
  post(staff, "/lists/{lists[19]}/members", json.object().put("remove", customers))
  _ = exec.stop(server, :kill, 0s)
  server = start()
  if staff.get_json<Withdrawal>("/withdrawals/{withdrawal.id}").status != "pending" {
    panic("the withdrawal is complete too soon")
  }

  catch_up(partner, name, edit held)
  if not held.is_empty() { panic("the partner still holds someone") }
  if staff.get_json<Withdrawal>("/withdrawals/{withdrawal.id}").status != "complete" {
    panic("the withdrawal isn't complete")
  }

  if exec.stop(server, :term, 10s) is not :exited(0) { panic("the server didn't stop cleanly") }
}
