// Scenes about what a refusal says, and which version it suggests.
import json
import server/scenarios { wait }
import ../samples {
  Api, circular_query, customers_query, export, orders_query, shop_query, tags_query, unmarked,
  version_query, without_least,
}
import ../scenes {
  available, operator, quote, set_limits, submit, submit_fitted, with_points, with_server,
  with_shop,
}

with scenarios

test "a refusal says how long to wait, if waiting will help" {
  with_shop(() => {
    _ = set_limits("ann", 100, 3_600)
    _ = submit(tags_query(99))
    refused = submit(tags_query(29))
    expect refused.int_at("retry_after_seconds") == 30 and refused.header("retry-after") == "30"
    wait(29s)
    expect submit(tags_query(29)).status() == 429
    wait(1s)
    expect submit(tags_query(29)).status() == 201

    expect submit(tags_query(100)).json_at("retry_after_seconds") == "null"
  })
}

test "even the largest allowance can't pay for a request that's too costly to count" {
  with_points(1_000_000_000_000, () => {
    refused = submit(circular_query(15))
    expect refused.status() == 429 and refused.json_at("cost") == "null"
    expect refused.int_at("least_cost") == 78

    uncuttable = submit(circular_query(15).replace(":100,", `:100,"min_page_size":100,`))
    expect uncuttable.json_at("least_cost") == "null" and uncuttable.json_at("suggestion") == "null"
  })
}

test "a refusal and a quote name the costliest branch" {
  with_points(100, () => {
    query = orders_query(10, 10, 10)
    for reply in [submit(query), quote(query)] {
      expect reply.int_at("costliest_branch.size") == 3
      expect reply.json_at("costliest_branch.2") == `{"path":"customers.orders.items","cost":1200}`
    }
  })
}

test "a refusal suggests a smaller request, which is accepted as it stands" {
  with_points(2_000, () => {
    _ = submit(tags_query(499))
    refused = submit(orders_query(100, 50, 20))
    expect refused.json_at("suggestion.request") == orders_query(11, 10, 10)
    expect refused.int_at("suggestion.cost") == 1_465
    expect submit(refused.json_at("suggestion.request")).int_at("cost") == 1_465

    _ = submit(tags_query(26))
    expect available("ann") == 8
    expect submit(orders_query(100, 50, 20)).json_at("suggestion") == "null"
  })
}

test "a suggestion keeps the request's own keys, and gives page sizes only to lists" {
  with_points(8, () => {
    query = shop_query(`{"version":{},"first":{"field":"tags","page_size":900}}`)
    expect submit(query).json_at("suggestion.request") == query.replace("900", "7")
  })
}

test "on any schema, a suggestion that's sent back as it stands is charged what it said" (
  api: Api,
  shortfall: u8,
) {
  set_time_limit(5m)
  with_server(() => {
    expect operator().put("/schemas/api", json.encode(api.schema())).status() == 201
    query = json.encode_deep(api.query())
    cost = quote(query).int_at("cost")
    if cost == 0 { return }

    budget = cost - 1 - shortfall % cost
    _ = set_limits("ann", budget, 0)
    refused = submit(query)
    if refused.json_at("suggestion") == "null" { return }

    suggested = refused.json_at("suggestion.request")
    expect without_digits(suggested) == without_digits(query)
    expect submit(suggested).int_at("cost") == refused.int_at("suggestion.cost")
  })
}

// A generated request has no digits but those of its page sizes.
fn without_digits(query: Str) -> List<u8> { query.bytes.filter(byte => not byte.is_digit()) }

// Gives Ann a new allowance of this many points.
fn replace_allowance(points: Int) {
  expect operator().delete("/allowances/ann").status() == 204
  expect set_limits("ann", points, 0).status() == 201
}

fn suggestion_for(query: Str) -> (Text, Int) {
  refused = submit(query)
  (refused.json_at("suggestion.request"), refused.int_at("suggestion.cost"))
}

test "a suggestion keeps each list at or above its least page, and keeps the marks" {
  with_points(1_000, () => {
    expect suggestion_for(export()) == (export(4, 10, 20), 934)
    expect suggestion_for(without_least(export(), 10)) == (without_least(export(7, 6, 20), 10), 989)
    expect suggestion_for(unmarked(export())) == (unmarked(export(10, 8, 9)), 992)

    replace_allowance(235)
    expect suggestion_for(export()) == (export(1, 10, 20), 235)
    replace_allowance(234)
    expect submit(export()).json_at("suggestion") == "null"
  })
}

fn least_cost(query: Str) -> Int { submit(query).int_at("least_cost") }

test "a refusal gives the cost of the cheapest permitted version" {
  with_points(1_000, () => {
    expect least_cost(export()) == 235
    expect least_cost(without_least(export(), 10)) == 28
    expect least_cost(unmarked(export())) == 9
  })
}

test "a mark that's sent with its default stays in a suggestion" {
  with_points(10, () => {
    query = shop_query(`{"customers":{"page_size":99,"min_page_size":1,"optional":false}}`)
    expect suggestion_for(query) == (query.replace("99", "8"), 10)
  })
}

fn customers(page_size: Int, least: Int, fields: Str) -> Text {
  "\"customers\":\{\"page_size\":{page_size},\"min_page_size\":{least},\"fields\":\{{fields}}}"
}

fn request(fields: Str) -> Text { shop_query("\{{fields}}") }

const rating = `"rating":{"optional":true}`
const name = `"name":{"optional":true}`
const report = `"report":{"optional":true}`

fn optional_orders(page_size: Int) -> Text {
  `"orders":{"page_size":` + "{page_size}" + `,"optional":true}`
}

fn optional_customers(page_size: Int) -> Text {
  `"customers":{"page_size":` + "{page_size}" + `,"min_page_size":5,"optional":true}`
}

test "an optional field stays if the least pages leave room for it" {
  with_points(1_000, () => {
    query = request(`"customers":{"page_size":100,"fields":{` + rating + "}}")
    expect suggestion_for(query) == (query.replace("100", "19"), 971)
    expect suggestion_for(request(customers(100, 20, rating)))
      == (request(customers(100, 20, "")), 102)
  })
}

test "optional fields are put back in written order, past any that's too costly" {
  with_points(100, () => {
    query = request(customers(10, 10, "{rating},{optional_orders(20)},{name}"))
    expect suggestion_for(query) == (request(customers(10, 10, "{optional_orders(6)},{name}")), 92)
    replace_allowance(520)
    expect suggestion_for(query) == (request(customers(10, 10, "{rating},{name}")), 512)
    replace_allowance(11)
    expect submit(query).json_at("suggestion") == "null" and least_cost(query) == 12
  })
}

test "a suggestion keeps at least one top-level field" {
  with_points(6, () => {
    query = request("{report},{optional_customers(10)}")
    expect submit(query).json_at("suggestion") == "null" and least_cost(query) == 7
    replace_allowance(49)
    expect suggestion_for(query) == (request(optional_customers(10)), 12)
    replace_allowance(50)
    expect suggestion_for(query) == (request(report), 50)
    replace_allowance(57)
    expect suggestion_for(query) == (request("{report},{optional_customers(5)}"), 57)
  })
}

test "a caller who has less than the minimum is offered nothing, and waits for the minimum" {
  with_points(19, minimum: 10, () => {
    _ = set_limits("ann", 19, 3_600)
    expect submit(version_query).int_at("available") == 9
    for query in [version_query, customers_query(3), customers_query(100)] {
      for refused in [submit(query), submit_fitted(query)] {
        expect refused.status() == 429 and refused.json_at("suggestion") == "null"
        expect refused.int_at("least_cost") == 10 and refused.int_at("available") == 9
      }

      expect submit_fitted(query).int_at("retry_after_seconds") == 1
    }

    refused = submit(customers_query(3))
    expect refused.int_at("cost") == 10 and refused.int_at("retry_after_seconds") == 1
    expect refused.json_at("costliest_branch") == `[{"path":"customers","cost":5}]`
    wait(1s)
    expect submit_fitted(customers_query(100)).json_at("request") == customers_query(8)

    _ = set_limits("ann", 9, 3_600)
    expect submit_fitted(version_query).json_at("retry_after_seconds") == "null"
  })
}

test "a version whose fields cost less than the minimum is suggested and fitted at the minimum" {
  with_points(15, minimum: 10, () => {
    query =
      shop_query(`{"version":{},"customers":{"page_size":50,"min_page_size":50,"optional":true}}`)
    refused = submit(query)
    expect refused.int_at("cost") == 52 and refused.int_at("least_cost") == 10
    expect refused.json_at("suggestion") == `{"cost":10,"request":` + version_query + "}"
    expect submit(query.replace("true", "false")).int_at("least_cost") == 52

    receipt = submit_fitted(query)
    expect receipt.json_at("request") == version_query
    expect receipt.int_at("cost") == 10 and receipt.int_at("available") == 5
  })
}
