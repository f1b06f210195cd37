// A partner's replies mustn't depend on real identifiers, or on another partner's data.
import server/scenarios { wait }
import ./scenes { add_partner, catch_up, grant, lend, set_up_buyers, summary }
import ./slow_server { pause, with_slow_server }

with scenarios

// A loan fills in the order of the real identifiers. If its batches followed that order, they'd
// show it, and two partners could line their lists up.
test "a partner who collects while a loan fills learns nothing about the order of identifiers" {
  buyers: List<Text> = each(["a", "b"], ["a", "e"], ["d", "e"])
  with_slow_server(() => {
    acme = add_partner("acme")
    set_up_buyers(copy buyers)
    grant("acme", ["a", "b", "c", "d", "e"])
    expect lend("acme", "spring").text_at("status") == "filling"

    var seen = List<Text>()
    for _ in 0..3 {
      seen.push(summary(catch_up(acme)))
      wait(pause + 5s)
    }

    expect seen == ["", "", "1 add 2"]
  })
}
