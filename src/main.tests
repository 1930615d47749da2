// Tests of the whole server, which find each route by themselves.
import server/access_test { Customer }
import server/request_search
import server/scenarios { run_command }
import ./samples { orders_query, shop_json }
import ./scenes { gateway, operator, set_limits, with_server }

with scenarios

// Sends a working request of each kind, for the searches to copy and vary.
fn set_up_caller(name: Str) -> Customer {
  _ = operator().put("/schemas/shop", shop_json)
  _ = set_limits(name, 100, 3_600)
  _ = gateway().post("/quotes", orders_query(2, 2, 2))

  charges = "/allowances/{name}/charges"
  id = gateway().post(charges, orders_query(2, 2, 2)).text_at("id")
  _ = gateway().post("{charges}/{id}/settlement", `{"counts":{"customers":{"count":1}}}`)
  _ = gateway().post(charges, orders_query(2, 2, 2))
  marked = orders_query(50, 2, 2).replace(":50,", `:50,"min_page_size":2,"optional":true,`)
  _ = gateway().post("/allowances/{name}/fitted-charges", marked)
  Customer {
    people: [operator(), gateway()],
    refused: [
      (gateway(), "PUT DELETE /*"),
      (gateway(), "GET /schemas"),
      (gateway(), "GET /allowances"),
    ],
  }
}

// Every gateway serves every caller, so this only tests the roles.
test "each route refuses strangers, and an operator's refuses gateways" {
  set_time_limit(5m)
  access_test.run(with_server, set_up_caller, [:shared("/*")])
}

test "no sequence of requests breaks a rule or gets a 500" (seed: request_search.Seed) {
  set_time_limit(5m)
  request_search.run(with_server, seed, set_up_caller)
}

test "the server won't start without tokens, or with one token in both roles" {
  scenarios.run(main, autostart: false, () => {
    expect run_command("").stderr.contains("OPERATOR_TOKENS")
    same = run_command("OPERATOR_TOKENS=a:one-token-for-both GATEWAY_TOKENS=b:one-token-for-both")
    expect same.exit_code == 2 and same.stderr.contains("also in OPERATOR_TOKENS")
  })
}
