// Draws histories in which backups are restored. The partners keep copies of their own, as
// README.md tells them to, so this judges the server by whom they really hold.
import json { Json }
import random
import server/scenarios { Reply, TestClient }
import ./scenes {
  acknowledge, add_partner, back_up, catch_up, change_list, collect, collect_after, end_loan, grant,
  lend, lend_buyers, pick, recall, restore, set_up_buyers, staff, stand_in_of, status, summary,
  updates_in, with_server, withdraw,
}

const customers: List<Text> = ["ann", "bo", "cy"]
const campaigns: List<Text> = ["spring", "summer", "fall"]

data Partner {
  name: Text,
  client: TestClient,
  stand_ins: Map<Text, Text> = Map(),  // by customer
  applied: Int = 0,
  recalled_at: Int = 0,  // the number of its latest clear, unless a restore has lost that
  held: Set<(Text, Text)> = Set(),  // campaigns and stand-ins
  // The withdrawals that cover this partner, by customer, until they consent again.
  withdrawals: Map<Text, Reply> = Map(),
}

// Handles up to this many of a reply's updates, and returns the number of the last.
fn Partner.apply_updates(edit self, most: Size = 99) -> Int? {
  reply = collect(@client)
  for update in reply {
    if update.kind == "add" {
      expect update.stand_ins.is_empty() == (update.number < @recalled_at)
    }
  }

  updates = reply.first_items(most)
  for update in updates {
    if update.number <= @applied and update.kind != "clear" { continue }
    @applied = update.number
    match (update.kind, update.campaign) {
      ("clear", none) => @held = Set()
      ("end", some(campaign)) => @held.retain(it => it.0 != campaign)
      ("add", some(campaign)) => for it in update.stand_ins { @held.add((campaign, it)) }
      ("remove", some(campaign)) => for it in update.stand_ins { @held.swap_remove((campaign, it)) }
      else => panic("that isn't an update")
    }
  }

  updates.last()?.number
}

fn Partner.catch_up(edit self) {
  while @apply_updates() is some(last) { acknowledge(@client, last) }
}

fn Partner.check_withdrawals(self) {
  for customer, withdrawal in @withdrawals {
    is_held = @held.any(it => it.1 == @stand_ins.get(customer))
    if is_held { expect status(withdrawal) == "pending" }
  }
}

fn Partner.check_copy(self) {
  for campaign in campaigns {
    reply = @client.get("/feed/campaigns/{campaign}")
    held = @held.keys().filter(it => it.0 == campaign).map(it => copy it.1).sorted()
    expect json.encode(held) == if reply.status() == 404 { "[]" } else { reply.json_at("items") }
  }
}

// It's lent everyone, so that staff can look their stand-ins up.
fn new_partner(name: Str) -> Partner {
  var partner = Partner { name, client: add_partner(name) }
  grant(name, customers)
  expect lend(name, "spring").status() == 201
  partner.catch_up()
  for customer in customers {
    partner.stand_ins[customer] = stand_in_of(customer, name) else panic("they were sent")
  }

  partner
}

fn act(edit partners: List<Partner>, edit rng: random.Rng) {
  (customer, campaign) = (pick(edit rng, customers), pick(edit rng, campaigns))
  at = rng.below(partners.size)
  name = copy partners[at].name
  match rng.below(15) {
    0 => _ = change_list("buyers", add: [customer])
    1 => _ = change_list("buyers", remove: [customer])
    2 | 3 => {
      grant(name, [customer])
      _ = partners[at].withdrawals.swap_remove(customer)
    }
    4 | 5 => {
      only = pick(edit rng, [none, some(copy name)])
      withdrawal = withdraw(customer, only)
      for edit partner in partners {
        if only is none or only == partner.name { partner.withdrawals[customer] = withdrawal }
      }
    }
    6 | 7 => _ = lend(name, campaign)
    8 => _ = end_loan(name, campaign)
    9 => _ = partners[at].apply_updates()
    10..=12 => if partners[at].apply_updates(most: 1) is some(number) {
      acknowledge(partners[at].client, number)
    }
    else => partners[at].catch_up()
  }
}

fn act_and_check(edit partners: List<Partner>, edit rng: random.Rng, turns: Int) {
  for _ in 0..turns {
    act(edit partners, edit rng)
    for partner in partners { partner.check_withdrawals() }
  }
}

test "whatever a restore loses, a recall puts the partners' copies right" (seed: u64)
    with scenarios {
  set_time_limit(120s)
  with_server(() => {
    var rng = random.new(seed)
    set_up_buyers(customers)
    var partners: List<Partner> = [new_partner("acme"), new_partner("bolt")]
    latecomers = customers.filter(_ => rng.below(3) > 0)
    _ = change_list("buyers", remove: copy latecomers)
    for edit partner in partners { partner.catch_up() }
    act_and_check(edit partners, edit rng, turns: 8)
    backup = back_up()

    // Most restores should lose an addition that a partner has applied.
    _ = change_list("buyers", add: latecomers)
    for edit partner in partners { partner.catch_up() }
    act_and_check(edit partners, edit rng, turns: 12)

    // The second restore loses a recall too.
    for _ in 0..2 {
      restore(backup)
      for edit partner in partners { partner.recalled_at = 0 }
      for _ in 0..rng.below(4) { act(edit partners, edit rng) }
      for edit partner in partners {
        partner.recalled_at = recall(partner.name).int_at("last_update")
        partner.withdrawals = Map()
      }

      act_and_check(edit partners, edit rng, turns: 12)
    }

    for edit partner in partners {
      partner.catch_up()
      partner.check_copy()
    }
  })
}

test "an `after` from before a restore can hide a clear, but can't get it acknowledged"
    with scenarios {
  with_server(() => {
    acme = lend_buyers("acme", ["ann"])
    _ = catch_up(acme)
    backup = back_up()
    grant("acme", ["bo"])
    _ = change_list("buyers", add: ["bo"])
    expect summary(collect(acme)) == "2 add 1"
    _ = change_list("buyers", remove: ["ann"])
    expect summary(updates_in(collect_after(acme, 2))) == "3 remove 1"

    restore(backup)
    _ = recall("acme")
    withdrawal = withdraw("bo")
    _ = lend("acme", "summer")
    expect summary(updates_in(collect_after(acme, 3))) == "4 add 1"
    expect acme.post("/feed/acknowledge", `{"through":4}`).status() == 409
    expect status(withdrawal) == "pending"

    expect summary(catch_up(acme)) == "2 end 0, 3 clear 0, 4 add 1"
    expect status(withdrawal) == "unmatched"  // The restore lost Bo's consent and addition.
  })
}
