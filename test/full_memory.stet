// Fills the built server's memory in each way that staff can, until it takes no more. Every kind of
// removal then has to reach the partner, and the memory that this frees has to be usable again.
import exec
import json { Json }
import web
import ./built_server { Withdrawal, catch_up, post, register, start, wait_until }

type Growth = members | consents | loans

data Loan is Json { status: Text }
data Partner is Json { acknowledged: Int }
data ListPart is Json { list: Text }

fn customers(batch: Int, count: Size = 5_000) -> List<Text> {
  List.filled_by(count, i => "{batch}-{i}".pad_start(64, 'c'))
}

fn consent(partner: Str, purpose: Str, people: List<Text>) -> json.Writer {
  body = json.object().put("partner", partner).put("purpose", purpose).put("as_of", Clock.now())
  body.put("customers", people)
}

fn loan(campaign: Str, audience: Str, lasts: Duration = 24h) -> json.Writer {
  body = json.object().put("campaign", campaign).put("audience", audience).put("purpose", "ads")
  body.put("ends_at", Clock.now() + lasts)
}

fn wait_for(staff: web.Client, partner: Str, campaign: Str, status: Str) {
  wait_until(() => staff.get_json<Loan>("/partners/{partner}/loans/{campaign}").status == status)
}

// Returns false if there's no room.
fn grow(staff: web.Client, growth: Growth, batch: Int, count: Size) -> Bool {
  people = customers(batch, count)
  (path, body): (Url, json.Writer) = match growth {
    :members => ("/lists/other/members", json.object().put("add", people))
    :consents => ("/consents", consent("acme", "other", people))
    :loans => ("/partners/bolt/loans", loan("extra-{batch}", "visitors"))
  }

  match staff.send(path, web.Request { method: "POST", body: :json(body.finish()) }).status() {
    some(200 | 201) => true
    some(507) => false
    else => panic("a write was neither saved nor refused for room")
  }
}

// Bolt's loans never take part in the list edits, however many there are.
fn set_up(staff: web.Client) {
  for list in ["buyers", "returns", "visitors", "other"] {
    post(staff, "/lists", json.object().put("name", list))
  }

  keepers =
    json.object().put("difference", [ListPart { list: "buyers" }, ListPart { list: "returns" }])
  post(staff, "/audiences", json.object().put("name", "keepers").object("formula", keepers))
  visitors = json.object().put("list", "visitors")
  post(staff, "/audiences", json.object().put("name", "visitors").object("formula", visitors))
  for batch in 0..4 {
    for (list, partner) in [("buyers", "acme"), ("visitors", "bolt")] {
      post(staff, "/lists/{list}/members", json.object().put("add", customers(batch)))
      post(staff, "/consents", consent(partner, "ads", customers(batch)))
    }
  }

  post(staff, "/partners/acme/loans", loan("spring", "keepers"))
  wait_for(staff, "acme", "spring", "active")
}

fn try_removals(growth: Growth) {
  staff = built_server.staff()
  (acme, bolt) = (register("acme", min_batch: 1), register("bolt", min_batch: 1))
  cove = register("cove", min_batch: 1)
  set_up(staff)

  // Cove gets nearly all the loans that may be open, unless they're needed to fill the memory.
  recalled_loans = if growth is :loans { 1 } else { 990 }
  for i in 0..recalled_loans {
    post(staff, "/partners/cove/loans", loan("{i}".pad_start(64, 'c'), "visitors"))
  }

  var held = Set<Text>()
  catch_up(acme, "spring", edit held)

  // This loan's additions are waiting when the memory fills, and the next one ends after that.
  post(staff, "/partners/acme/loans", loan("summer", "visitors"))
  wait_for(staff, "acme", "summer", "active")
  post(staff, "/partners/bolt/loans", loan("brief", "visitors", lasts: 6s))

  var batch = 4
  for count in [5_000, 100, 1] {
    while grow(staff, growth, batch, count) { batch += 1 }
  }

  wait_for(staff, "bolt", "brief", "ending")
  post(staff, "/partners/cove/recall", json.object())
  body = json.object().put("customer", customers(0)[0]).put("partner", "acme")
  id = staff.post_json<Withdrawal>("/withdrawals", body.finish()).id
  post(staff, "/lists/returns/members", json.object().put("add", customers(1, 100)))
  post(staff, "/lists/buyers/members", json.object().put("remove", customers(2) + customers(3)))

  catch_up(acme, "spring", edit held)
  if held.size != 9_899 { panic("the partner wasn't sent each removal") }
  if staff.get_json<Withdrawal>("/withdrawals/{id}").status != "complete" {
    panic("the withdrawal isn't complete")
  }

  var unused = Set<Text>()
  catch_up(cove, "none", edit unused)
  if staff.get_json<Partner>("/partners/cove").acknowledged != recalled_loans + 1 {
    panic("the partner wasn't sent each loan's end, and the clear")
  }

  for campaign in ["spring", "summer"] {
    post(staff, "/partners/acme/loans/{campaign}/end", json.object())
  }

  catch_up(acme, "spring", edit held)
  if not held.is_empty() { panic("the partner wasn't sent the loan's end") }
  catch_up(bolt, "brief", edit held)
  wait_for(staff, "bolt", "brief", "ended")

  // Any loans that are still filling take that room for themselves.
  if growth is not :loans { wait_until(() => grow(staff, growth, batch, 1)) }
}

fn main() {
  for growth in Growth.all {
    server = start(
      env: [
        exec.Variable { name: "DATA", value: growth.name },
        exec.Variable { name: "STET_MEMORY", value: "200M" },
        exec.Variable { name: "STET_CORES", value: "2" },
      ],
      is_quiet: true,
    )

    try_removals(growth)
    if exec.stop(server, :term, 10s) is not :exited(0) { panic("the server didn't stop cleanly") }
  }
}
