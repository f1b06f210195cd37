import server/scenarios
import ./scenes { catch_up, lend_buyers, staff, with_server, withdraw }
import ./state { Customer }

test "staff see who may hold a customer, until the removal is acknowledged" with scenarios {
  customer = each("ann", "eu/17", "Zoë & Co?", "100%")
  with_server(() => {
    path = "/customers/{customer.percent_encode()}"
    acme = lend_buyers("acme", [customer])
    expect staff().get(path).text_at("consents.0.partner") == "acme"
    expect staff().get(path).int_at("holders.size") == 0

    stand_in = copy catch_up(acme)[0].stand_ins[0]
    expect staff().get(path).text_at("holders.0.stand_in") == stand_in
    expect staff().get(path).json_at("holders.0.removed_by") == "null"

    id = withdraw(customer).text_at("id")
    expect staff().get(path).int_at("holders.0.removed_by") == 2
    _ = catch_up(acme)
    expect staff().get(path).body == "\{\"consents\":[],\"holders\":[],\"withdrawals\":[\"{id}\"]}"
  })
}

fn expect_found(customer: Str) {
  with_server(() => {
    stand_in = copy catch_up(lend_buyers("acme", [customer]))[0].stand_ins[0]
    reply = staff().get("/customers?id={customer.percent_encode()}")
    expect reply.text_at("holders.0.stand_in") == stand_in
  })
}

test "staff can look up an identifier that doesn't fit in a path" with scenarios {
  expect_found(each("ann\r", "eu\t17", "..", "shop/./17"))
}

test "staff can look up every customer who can be lent" (customer: Customer) with scenarios {
  expect_found(customer)
}
