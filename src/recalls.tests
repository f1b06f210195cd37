import server/scenarios
import ./scenes {
  acknowledge, back_up, catch_up, change_list, collect, lend_ann_and_bo, recall, restore, status,
  summary, with_server, withdraw,
}

with scenarios

test "after a restore and a recall, a withdrawal waits for the partner to drop whom we forgot" {
  with_server(() => {
    acme = lend_ann_and_bo()
    backup = back_up()
    _ = change_list("buyers", add: ["cy"])
    expect summary(catch_up(acme)) == "2 add 1"
    restore(backup)

    _ = recall("acme")
    withdrawal = withdraw("cy")
    expect status(withdrawal) == "pending" and withdrawal.int_at("consents_ended") == 1
    expect withdrawal.json_at("partners") == `[{"name":"acme","update":3,"acknowledged_at":null}]`

    expect acme.post("/feed/collect", "").json_at("updates")
      == `[{"number":2,"campaign":"spring","purpose":"ads","kind":"end","stand_ins":[]},`
        + `{"number":3,"campaign":null,"purpose":null,"kind":"clear","stand_ins":[]}]`
    acknowledge(acme, 2)
    expect status(withdrawal) == "pending"
    acknowledge(acme, 3)
    expect status(withdrawal) == "complete"
  })
}
