// Sends the built server its largest requests, with the longest names and the longest formula, and
// kills it between a withdrawal and its acknowledgement.
import exec
import json { Json }
import settings
import web

data Registered is Json { key: Text }
data Update is Json { number: Int, kind: Text, stand_ins: List<Text> }
data Collected is Json { updates: List<Update> }
data Withdrawal is Json { id: Text, status: Text }

const staff_token = "a-long-token-for-the-staff"

fn start() -> exec.Child {
  program = settings.program("PROGRAM") else panic("PROGRAM isn't set")
  options = exec.Start {
    output: :pipe,
    error: :inherit,
    overrides: exec.any_environment(),
    env: [exec.Variable { name: "STAFF_TOKENS", value: "mia:{staff_token}" }],
  }

  :started(server) = exec.start(program, options) else panic("the server didn't start")
  if Exec.stream(server, :output)?.next() is none { panic("the server didn't start") }
  server
}

fn post(client: web.Client, path: Url, take body: json.Writer) {
  _ = client.post(path, :json(body.finish()))
}

// Applies and acknowledges the partner's updates until there are no more.
fn catch_up(partner: web.Client, edit held: Set<Text>) {
  loop {
    updates = partner.post_json<Collected>("/feed/collect", json.object().finish()).updates
    last = updates.last() else return
    for update in updates {
      for stand_in in update.stand_ins {
        has_changed = if update.kind == "add" {
          held.add(stand_in)
        } else {
          held.swap_remove(stand_in)
        }

        if not has_changed { panic("an update doesn't fit those before it") }
      }
    }

    post(partner, "/feed/acknowledge", json.object().put("through", last.number))
  }
}

data ListPart is Json { list: Text }

fn main() {
  url = settings.url("URL") else panic("URL isn't set")
  var server = start()
  staff = web.Client { site: web.site(url), auth: web.bearer_from_secret(staff_token, url) }
  customers = List.filled_by(10_000, i => "{i}".pad_start(128, 'c'))
  lists = List.filled_by(20, i => "{i}".pad_start(64, 'l'))
  name = "n".repeat(64)

  for list in lists {
    post(staff, "/lists", json.object().put("name", list))
    post(staff, "/lists/{list}/members", json.object().put("add", customers))
  }

  formula = json.object().put("intersection", lists.map(list => ListPart { list }))
  post(staff, "/audiences", json.object().put("name", name).object("formula", formula))
  terms =
    json.object().put("name", name).put("min_batch", 5_000).put("acknowledge_within_seconds", 3_600)
  key = staff.post_json<Registered>("/partners", terms.finish()).key
  partner = web.Client { site: web.site(url), auth: web.bearer_from_secret(copy key, url) }

  loan = json.object().put("campaign", name).put("audience", name).put("purpose", name)
  post(staff, "/partners/{name}/loans", loan.put("ends_at", Clock.now() + 24h))
  consent = json.object().put("partner", name).put("purpose", name).put("as_of", Clock.now())
  post(staff, "/consents", consent.put("customers", customers))

  var held = Set<Text>()
  catch_up(partner, edit held)
  if held.size != 10_000 { panic("the partner wasn't sent everyone") }

  withdrawal = staff.post_json<Withdrawal>(
    "/withdrawals",
    json.object().put("customer", customers[0]).finish(),
  )
  post(staff, "/lists/{lists[19]}/members", json.object().put("remove", customers))
  _ = exec.stop(server, :kill, 0s)
  server = start()
  if staff.get_json<Withdrawal>("/withdrawals/{withdrawal.id}").status != "pending" {
    panic("the withdrawal is complete too soon")
  }

  catch_up(partner, edit held)
  if not held.is_empty() { panic("the partner still holds someone") }
  if staff.get_json<Withdrawal>("/withdrawals/{withdrawal.id}").status != "complete" {
    panic("the withdrawal isn't complete")
  }

  if exec.stop(server, :term, 10s) is not :exited(0) { panic("the server didn't stop cleanly") }
}
