// Gives each partner a backlog of another shape, and fills the memory until even a withdrawal is
// refused. Then they all collect and acknowledge at once, and none of their calls may be refused.
import json { Json }
import tasks
import web
import ./built_server { collect, post, register, staff }
import ./shop { add, check, fill_memory, kill, named, try_edit, try_withdraw }

// Each removal takes this many customers from each of the partner's loans.
table Backlog | loans: Int | customers: Int | per_removal: Int {
  smallest    | 250        | 100            | 1
  middling    | 100        | 200            | 10
  largest     | 1          | 20_000         | 10_000
}

data Feed is Json { last_update: Int, acknowledged: Int }

fn longest(name: Str) -> Text { name.pad_end(64, 'n') }

// The partner, its list, audience and purpose have the same name.
fn owe_removals(backlog: Backlog) -> web.Client {
  (name, customers) = (longest(backlog.name), named(backlog.name, 0, backlog.customers))
  partner = register(name, min_batch: 1)
  post(staff(), "/lists", json.object().put("name", name))
  formula = json.object().put("list", name)
  post(staff(), "/audiences", json.object().put("name", name).object("formula", formula))
  add(name, customers)
  for i in 0..backlog.loans {
    loan = json.object().put("campaign", longest("{i}-")).put("audience", name).put("purpose", name)
    post(staff(), "/partners/{name}/loans", loan.put("ends_at", Clock.now() + 24h))
  }

  for piece in customers.chunks(10_000 / backlog.loans) {
    body = json.object().put("partner", name).put("purpose", name).put("as_of", Clock.now())
    post(staff(), "/consents", body.put("customers", piece))
  }

  check(drain(partner, "add") == backlog.loans * backlog.customers, "everyone is sent")
  for piece in customers.chunks(backlog.per_removal) {
    check(try_edit(name, remove: piece), "a removal is accepted")
  }

  post(staff(), "/partners/{name}/recall", json.object())
  partner
}

// Collects ahead to the end, and acknowledges it all at once. Returns how many stand-ins it was
// shown in updates of this kind.
fn drain(partner: web.Client, kind: Str) -> Int {
  var last = 0, count = 0
  loop {
    updates = collect(partner, json.object().put("after", last))
    last = updates.last()?.number else break
    count += updates.sum(update => if update.kind == kind { update.stand_ins.size } else { 0 })
  }

  post(partner, "/feed/acknowledge", json.object().put("through", last))
  feed = partner.get_json<Feed>("/feed")
  check(feed.acknowledged == feed.last_update, "the partner has confirmed everything")
  count
}

// A withdrawal awaits each of these partners' clears, so it takes a lot of memory, and keeps it.
fn recall_many() {
  for i in 0..200 {
    _ = register(longest("{i}-"), min_batch: 1)
    post(staff(), "/partners/{longest("{i}-")}/recall", json.object())
  }
}

fn main() {
  server = shop.start("full")
  _ = shop.open()
  partners = Backlog.all.map(owe_removals)
  recall_many()
  fill_memory()
  var refusals = 0
  while refusals < 100 {
    if not try_withdraw("zed") { refusals += 1 }
  }

  counts = tasks.map(partners, partner => drain(partner, "remove"))
  check(counts == Backlog.all.map(it => it.loans * it.customers), "each removal is collected")
  kill(server)
}
