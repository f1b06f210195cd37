// Helpers for the scripts, which run the built server.
import exec
import json { Json }
import settings
import tasks
import web

data Registered is Json { key: Text }
pub data Update is Json { number: Int, campaign: Text?, kind: Text, stand_ins: List<Text> }
data Collected is Json { updates: List<Update> }
pub data Withdrawal is Json { id: Text, status: Text }

const staff_token = "a-long-token-for-the-staff"

pub fn start(env: List<exec.Variable> = [], is_quiet: Bool = false) -> exec.Child {
  program = settings.program("PROGRAM") else panic("PROGRAM isn't set")
  options = exec.Start {
    output: :pipe,
    error: if is_quiet { :discard } else { :inherit },
    overrides: exec.any_environment(),
    env: env + [exec.Variable { name: "STAFF_TOKENS", value: "mia:{staff_token}" }],
  }

  :started(server) = exec.start(program, options) else panic("the server didn't start")
  if Exec.stream(server, :output)?.next() is none { panic("the server didn't start") }
  server
}

fn client_with(token: Str) -> web.Client {
  url = settings.url("URL") else panic("URL isn't set")
  web.Client { site: web.site(url), auth: web.bearer_from_secret(token, url) }
}

pub fn staff() -> web.Client { client_with(staff_token) }

pub fn post(client: web.Client, path: Url, take body: json.Writer) {
  _ = client.post(path, :json(body.finish()))
}

// Returns false if there's no room.
pub fn try_post(path: Url, take body: json.Writer) -> Bool {
  request = web.Request { method: "POST", body: :json(body.finish()) }
  match staff().send(path, request).status() {
    some(200 | 201) => true
    some(507) => false
    else => panic("a write was neither saved nor refused for room")
  }
}

// Returns the new partner's client.
pub fn register(name: Str, min_batch: Int) -> web.Client {
  terms = json.object().put("name", name).put("min_batch", min_batch)
  body = terms.put("acknowledge_within_seconds", 3_600).finish()
  client_with(staff().post_json<Registered>("/partners", body).key)
}

pub fn collect(partner: web.Client, take body: json.Writer) -> List<Update> {
  partner.post_json<Collected>("/feed/collect", body.finish()).updates
}

// Acknowledges the partner's updates until there are no more, and applies those of one campaign.
pub fn catch_up(partner: web.Client, campaign: Str, edit held: Set<Text>) {
  while not take_page(partner, campaign, edit held).is_empty() {}
}

// Does the same with one reply, and returns its updates.
pub fn take_page(partner: web.Client, campaign: Str, edit held: Set<Text>) -> List<Update> {
  updates = collect(partner, json.object())
  last = updates.last() else return []
  for update in updates {
    if update.kind == "clear" { held = Set() }
    if update.campaign != campaign { continue }
    if update.kind == "end" { held = Set() }
    for stand_in in update.stand_ins {
      has_changed = if update.kind == "add" {
        held.add(stand_in)
      } else {
        held.swap_remove(stand_in)
      }

      if not has_changed { panic("an update doesn't fit those before it") }
    }
  }

  post(partner, "/feed/acknowledge", json.object().put("through", last.number))
  updates
}

pub data Counts { loaded: Int, added: Int, removed: Int }
pub data Import is Json { status: Text, lists: List<Counts> }

pub fn show_import(name: Str) -> Import { staff().get_json<Import>("/imports/{name}") }

pub fn wait_until<E>(is_done: fn() -> Bool fails E) {
  for _ in 0..600 {
    if is_done() { return }
    _ = tasks.sleep(100ms)
  }

  panic("it didn't happen in a minute")
}
