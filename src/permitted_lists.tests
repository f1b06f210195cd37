import server/scenarios
import ./scenes { add_partner, catch_up, end_loan, lend_buyers, numbered, with_server }

with scenarios

test "a partner can read its own permitted list in pages, and nobody else's" {
  with_server(() => {
    (acme, bolt) = (lend_buyers("acme", numbered(3)), add_partner("bolt"))
    expect acme.get("/feed/campaigns/spring").json_at("items") == "[]"
    stand_ins = copy catch_up(acme)[0].stand_ins

    first = acme.get("/feed/campaigns/spring?limit=2")
    expect first.json_at("items") == json.encode(stand_ins[..2])
    expect first.text_at("next") == stand_ins[1]
    second = acme.get("/feed/campaigns/spring?limit=2&from={stand_ins[1]}")
    expect second.json_at("items") == json.encode(stand_ins[2..])
      and second.json_at("next") == "null"
    expect bolt.get("/feed/campaigns/spring").status() == 404

    _ = end_loan("acme", "spring")
    expect acme.get("/feed/campaigns/spring").body == `{"last_update":2,"items":[],"next":null}`
  })
}
