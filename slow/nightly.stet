// Case 8 of the ticket that brought imports: a night's import of 200,000 buyers and their returns,
// which three partners hold. The server is killed just after it's applied.
//
// It takes about a minute, so the gate leaves it out. After `stet build`, run it with a new DATA:
//
//     PROGRAM=tmp/main DATA=tmp/nightly PORT=8081 URL=http://127.0.0.1:8081 stet run slow/nightly.stet
import exec
import json { Json }
import tasks
import web
import /test/built_server {
  Counts, Withdrawal, catch_up, post, register, show_import, start, take_page, wait_until,
}

data Loan is Json { status: Text }
data ListPart is Json { list: Text }

const partner_names: List<Text> = ["acme", "bolt", "cove"]

// Every `step`th customer after `skipped`, up to `last`, in pieces that fit a call.
fn pieces(skipped: Int, last: Int, step: Int) -> List<List<Text>> {
  List.filled_by((last - skipped) / step / 10_000, piece => {
    List.filled_by(10_000, i => "c{skipped + (piece * 10_000 + i + 1) * step}")
  })
}

const lists: List<(Text, Int)> = [("buyers", 1), ("returns", 10)]

fn set_up(staff: web.Client) {
  for (list, step) in lists {
    post(staff, "/lists", json.object().put("name", list))
    for piece in pieces(0, 200_000, step) {
      post(staff, "/lists/{list}/members", json.object().put("add", piece))
    }
  }

  keepers = json.object().put("difference", lists.map(((list, _)) => ListPart { list }))
  post(staff, "/audiences", json.object().put("name", "keepers").object("formula", keepers))
  for name in partner_names {
    for piece in pieces(0, 250_000, 1) {
      body = json.object().put("partner", name).put("purpose", "ads").put("as_of", Clock.now())
      post(staff, "/consents", body.put("customers", piece))
    }

    loan = json.object().put("campaign", "spring").put("audience", "keepers").put("purpose", "ads")
    post(staff, "/partners/{name}/loans", loan.put("ends_at", Clock.now() + 24h))
  }

  for name in partner_names {
    wait_until(() => staff.get_json<Loan>("/partners/{name}/loans/spring").status == "active")
  }
}

fn follow(partner: web.Client, take held: Set<Text>) {
  var added = 0, removed = 0
  loop {
    was_done = show_import("night").status == "done"
    updates = take_page(partner, "spring", edit held)
    if updates.is_empty() and was_done { break }
    for update in updates {
      if update.kind == "add" {
        if show_import("night").status != "done" { panic("an addition came too soon") }
        added += update.stand_ins.size
      } else {
        if added > 0 { panic("an addition came before the last removal") }
        removed += update.stand_ins.size
      }
    }

    _ = tasks.sleep(10ms)
  }

  if (added, removed, held.size) != (45_000, 45_000, 180_000) {
    panic("a partner wasn't sent just the difference")
  }
}

fn withdraw_throughout(staff: web.Client) {
  if show_import("night").status != "applying" { panic("the import ended before it was tested") }
  while show_import("night").status == "applying" {
    began = Clock.monotonic()
    _ = staff.post_json<Withdrawal>("/withdrawals", json.object().put("customer", "zed").finish())
    if Clock.monotonic() - began >= 1s { panic("a withdrawal was held up") }
    _ = tasks.sleep(200ms)
  }
}

fn main() {
  var server = start()
  staff = built_server.staff()
  partners = partner_names.map(name => register(name, min_batch: 1_000))
  set_up(staff)
  copies = tasks.map(partners, partner => {
    var held = Set<Text>()
    catch_up(partner, "spring", edit held)
    if held.size != 180_000 { panic("a partner wasn't sent everyone") }
    held
  })

  post(staff, "/imports", json.object().put("name", "night").put("lists", ["buyers", "returns"]))
  for (list, step) in lists {
    for piece in pieces(50_000, 250_000, step) {
      post(
        staff,
        "/imports/night/customers",
        json.object().put("list", list).put("customers", piece),
      )
    }
  }

  sizes = json.object().put("buyers", 200_000).put("returns", 20_000)
  post(staff, "/imports/night/apply", json.object().object("sizes", sizes))
  _ = exec.stop(server, :kill, 0s)
  server = start()

  _ = tasks.all(
    () => withdraw_throughout(staff),
    () => tasks.each_index(3, i => follow(partners[i], copy copies[i])),
  )

  expected = [
    Counts { loaded: 200_000, added: 50_000, removed: 50_000 },
    Counts { loaded: 20_000, added: 5_000, removed: 5_000 },
  ]

  if show_import("night").lists != expected { panic("the import's counts are wrong") }
  if exec.stop(server, :term, 10s) is not :exited(0) { panic("the server didn't stop cleanly") }
}
