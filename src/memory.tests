import runtime { simulate_memory_shortage }
import server/scenarios { stored_rows, wait }
import ./scenes { catch_up, change_list, grant, lend_buyers, staff, summary, with_server, withdraw }

with scenarios

test "a partner gets its removals when there's no memory for its additions" {
  with_server(() => {
    acme = lend_buyers("acme", ["ann"])
    _ = catch_up(acme)
    grant("acme", ["bo"])
    _ = change_list("buyers", add: ["bo"])

    simulate_memory_shortage(true)
    path = "/withdrawals/{withdraw("ann").text_at("id")}"
    expect summary(catch_up(acme)) == "2 remove 1"
    expect staff().get(path).text_at("status") == "complete"

    simulate_memory_shortage(false)
    expect summary(catch_up(acme)) == "3 add 1"
  })
}

// The simulated shortage is so deep that the store saves nothing new but for staff.
test "a partner gets its removals when there's no memory to end its loan, and staff can end it" {
  with_server(() => {
    acme = lend_buyers("acme", ["ann", "bo"], lasts: 5m)
    _ = catch_up(acme)

    simulate_memory_shortage(true)
    _ = withdraw("ann")
    wait(6m)
    expect summary(catch_up(acme)) == "2 remove 1"

    _ = staff().post("/partners/acme/loans/spring/end", "")
    expect summary(catch_up(acme)) == "3 end 0"
    wait(1m)
    expect stored_rows("placements").is_empty()
  })
}
