// A partner collects ahead through a long backlog of the smallest updates, and then confirms them
// all at once while the memory is full. That's more than one change would have room for.
import exec
import json
import web
import ./built_server { Withdrawal, collect, post, register, start }

const loan_count = 1_000
const customer_count = 300

fn lend_everyone(staff: web.Client, customers: [Text]) {
  for list in ["buyers", "other"] { post(staff, "/lists", json.object().put("name", list)) }
  post(staff, "/lists/buyers/members", json.object().put("add", customers))
  buyers = json.object().put("list", "buyers")
  post(staff, "/audiences", json.object().put("name", "buyers").object("formula", buyers))
  consent = json.object().put("partner", "acme").put("purpose", "ads").put("as_of", Clock.now())
  post(staff, "/consents", consent.put("customers", customers))
  for i in 0..loan_count {
    loan = json.object().put("campaign", "{i}".pad_start(64, 'c')).put("audience", "buyers")
    post(
      staff,
      "/partners/acme/loans",
      loan.put("purpose", "ads").put("ends_at", Clock.now() + 24h),
    )
  }
}

// Returns the number of the last update, and how many stand-ins there were.
fn collect_ahead(partner: web.Client, after: Int) -> (Int, Int) {
  var last = after, count = 0
  loop {
    updates = collect(partner, json.object().put("after", last))
    if updates.is_empty() { return (last, count) }
    for update in updates {
      if update.number != last + 1 { panic("an update was skipped or repeated") }
      last += 1
      count += update.stand_ins.size
    }
  }
}

fn fill_memory(staff: web.Client) {
  for batch in 0..1_000 {
    strangers = List.filled_by(5_000, i => "{batch}-{i}".pad_start(128, 'c'))
    body = json.object().put("add", strangers).finish()
    reply = staff.send("/lists/other/members", web.Request { method: "POST", body: :json(body) })
    if reply.status() == 507 { return }
  }

  panic("the memory never filled")
}

fn main() {
  server = start(
    env: [
      exec.Variable { name: "STET_MEMORY", value: "400M" },
      exec.Variable { name: "STET_CORES", value: "2" },
    ],
    is_quiet: true,
  )

  (staff, acme) = (built_server.staff(), register("acme", min_batch: 1))
  customers = List.filled_by(customer_count, i => "c{i}")
  lend_everyone(staff, customers)
  (last_addition, added) = collect_ahead(acme, 0)
  if added != loan_count * customer_count { panic("the partner wasn't sent everyone") }

  // Each of these makes an update for every loan.
  withdrawals = customers.map(customer => {
    staff.post_json<Withdrawal>("/withdrawals", json.object().put("customer", customer).finish())
  })

  fill_memory(staff)
  (last, removed) = collect_ahead(acme, last_addition)
  if removed != added { panic("the partner wasn't sent each removal") }

  post(acme, "/feed/acknowledge", json.object().put("through", last))
  for withdrawal in withdrawals {
    if staff.get_json<Withdrawal>("/withdrawals/{withdrawal.id}").status != "complete" {
      panic("a withdrawal isn't complete")
    }
  }

  if exec.stop(server, :term, 10s) is not :exited(0) { panic("the server didn't stop cleanly") }
}
