// Gives each partner a backlog of another shape, and fills the memory until even a withdrawal is
// refused. Then they all collect and acknowledge at once, and none of their calls may be refused.
import tasks
import ./shop {
  Partner, add, add_list, check, define_audience_of, fill_memory, grant, lend, named, open_shop,
  recall, register, remove, start, stop, try_withdraw,
}

// Each removal takes this many customers from each of the partner's loans.
table Backlog | loans: Int | customers: Int | per_removal: Int {
  smallest    | 250        | 100            | 1
  middling    | 100        | 200            | 10
  largest     | 1          | 20_000         | 10_000
}

fn longest(name: Str) -> Text { name.pad_end(64, 'n') }

// The partner, its list, audience and purpose have the same name.
fn owe_removals(backlog: Backlog) -> Partner {
  (name, customers) = (longest(backlog.name), named(backlog.name, 0, backlog.customers))
  var partner = register(name)
  add_list(name)
  define_audience_of(name)
  add(name, customers)
  for i in 0..backlog.loans { lend(name, longest("{i}-"), audience: name, purpose: name) }
  for piece in customers.chunks(10_000 / backlog.loans) { grant(name, piece, purpose: name) }

  (added, _) = confirm_at_once(edit partner)
  check(added == backlog.loans * backlog.customers, "everyone is sent")
  for piece in customers.chunks(backlog.per_removal) { remove(name, piece) }
  _ = recall(edit partner)
  partner
}

// Returns how many stand-ins were added, and how many were removed.
fn confirm_at_once(edit partner: Partner) -> (Int, Int) {
  counts = partner.collect_ahead()
  partner.acknowledge()
  feed = partner.feed()
  check(feed.acknowledged == feed.last_update, "the partner has confirmed everything")
  counts
}

// A withdrawal awaits each of these partners' clears, so it takes a lot of memory, and keeps it.
fn recall_many() {
  for i in 0..200 {
    var partner = register(longest("{i}-"))
    _ = recall(edit partner)
  }
}

fn main() {
  server = start("full", memory: "256M")
  _ = open_shop()
  partners = Backlog.all.map(owe_removals)
  recall_many()
  fill_memory()
  var refusals = 0
  while refusals < 100 {
    if not try_withdraw("zed") { refusals += 1 }
  }

  removed = tasks.map(partners, partner => {
    var own = copy partner
    confirm_at_once(edit own).1
  })

  check(removed == Backlog.all.map(it => it.loans * it.customers), "each removal is collected")
  stop(server)
}
