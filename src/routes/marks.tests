// Scenes in which a request says what may be cut.
import tasks
import server/scenarios { kill, start, wait }
import ../samples { counted, shop_json, shop_query }
import ../scenes {
  available, gateway, operator, quote, set_limits, settle, submit, submit_fitted, with_points,
}

with scenarios

// An invoice export, which is no use without all 10 orders of a customer and all 20 of their items.
fn export(customers: Int = 100, orders: Int = 10, items: Int = 20) -> Text {
  item_list = `"items":{"page_size":` + "{items}" + `,"min_page_size":20}`
  order_list = `"orders":{"page_size":` + "{orders}" + `,"min_page_size":10,"fields":{` + item_list
  shop_query(`{"customers":{"page_size":` + "{customers}" + `,"fields":{` + order_list + "}}}}}")
}

fn without_least(query: Str, least: Int) -> Text { query.replace(",\"min_page_size\":{least}", "") }
fn unmarked(query: Str) -> Text { without_least(without_least(query, 10), 20) }

test "marks change neither a quote nor the charge for an affordable request" {
  with_points(30_000, () => {
    marked = export().replace(`"items":{`, `"items":{"optional":true,`)
    quoted = quote(marked)
    expect quoted.int_at("cost") == 23_302
    expect quoted.body == quote(unmarked(export())).body
    expect submit(marked).int_at("cost") == 23_302
  })
}

fn problem_with(path: Str, query: Str) -> Text {
  reply = gateway().post(path, query)
  expect reply.status() == 422
  "{reply.text_at("error")} at {reply.text_at("field")}"
}

test "a mark that makes no sense is refused, and nothing is charged" {
  with_points(30_000, () => {
    for path in ["/quotes", "/allowances/ann/charges", "/allowances/ann/fitted-charges"] {
      expect problem_with(path, export().replace(`"min_page_size":10`, `"min_page_size":11`))
        == "min_over_page_size at customers.orders"
      expect problem_with(path, shop_query(`{"report":{"min_page_size":1}}`))
        == "not_a_list at report"

      for mark in [
        `"min_page_size":0`,
        `"min_page_size":1000001`,
        `"min_page_size":1.5`,
        `"min_page_size":null`,
        `"optional":"yes"`,
        `"optional":null`,
      ] {
        query = shop_query(`{"customers":{"page_size":10,` + mark + "}}")
        expect gateway().post(path, query).status() == 400
      }
    }

    expect available("ann") == 30_000
  })
}

// Gives Ann a new allowance of this many points.
fn replace_allowance(points: Int) {
  expect operator().delete("/allowances/ann").status() == 204
  expect set_limits("ann", points, 0).status() == 201
}

fn suggestion_for(query: Str) -> (Text, Int) {
  refused = submit(query)
  (refused.json_at("suggestion.request"), refused.int_at("suggestion.cost"))
}

test "a suggestion keeps each list at or above its least page, and keeps the marks" {
  with_points(1_000, () => {
    expect suggestion_for(export()) == (export(4, 10, 20), 934)
    expect suggestion_for(without_least(export(), 10)) == (without_least(export(7, 6, 20), 10), 989)
    expect suggestion_for(unmarked(export())) == (unmarked(export(10, 8, 9)), 992)

    replace_allowance(235)
    expect suggestion_for(export()) == (export(1, 10, 20), 235)
    replace_allowance(234)
    expect submit(export()).json_at("suggestion") == "null"
  })
}

fn least_cost(query: Str) -> Int { submit(query).int_at("least_cost") }

test "a refusal gives the cost of the cheapest permitted version" {
  with_points(1_000, () => {
    expect least_cost(export()) == 235
    expect least_cost(without_least(export(), 10)) == 28
    expect least_cost(unmarked(export())) == 9
  })
}

test "a mark that's sent with its default stays in a suggestion" {
  with_points(10, () => {
    query = shop_query(`{"customers":{"page_size":99,"min_page_size":1,"optional":false}}`)
    expect suggestion_for(query) == (query.replace("99", "8"), 10)
  })
}

fn customers(page_size: Int, least: Int, fields: Str) -> Text {
  "\"customers\":\{\"page_size\":{page_size},\"min_page_size\":{least},\"fields\":\{{fields}}}"
}

fn request(fields: Str) -> Text { shop_query("\{{fields}}") }

const rating = `"rating":{"optional":true}`
const name = `"name":{"optional":true}`
const report = `"report":{"optional":true}`

fn optional_orders(page_size: Int) -> Text {
  `"orders":{"page_size":` + "{page_size}" + `,"optional":true}`
}

fn optional_customers(page_size: Int) -> Text {
  `"customers":{"page_size":` + "{page_size}" + `,"min_page_size":5,"optional":true}`
}

test "an optional field stays if the least pages leave room for it" {
  with_points(1_000, () => {
    query = request(`"customers":{"page_size":100,"fields":{` + rating + "}}")
    expect suggestion_for(query) == (query.replace("100", "19"), 971)
    expect suggestion_for(request(customers(100, 20, rating)))
      == (request(customers(100, 20, "")), 102)
  })
}

test "optional fields are put back in written order, past any that's too costly" {
  with_points(100, () => {
    query = request(customers(10, 10, "{rating},{optional_orders(20)},{name}"))
    expect suggestion_for(query) == (request(customers(10, 10, "{optional_orders(6)},{name}")), 92)
    replace_allowance(520)
    expect suggestion_for(query) == (request(customers(10, 10, "{rating},{name}")), 512)
    replace_allowance(11)
    expect submit(query).json_at("suggestion") == "null" and least_cost(query) == 12
  })
}

test "a suggestion keeps at least one top-level field" {
  with_points(6, () => {
    query = request("{report},{optional_customers(10)}")
    expect submit(query).json_at("suggestion") == "null" and least_cost(query) == 7
    replace_allowance(49)
    expect suggestion_for(query) == (request(optional_customers(10)), 12)
    replace_allowance(50)
    expect suggestion_for(query) == (request(report), 50)
    replace_allowance(57)
    expect suggestion_for(query) == (request("{report},{optional_customers(5)}"), 57)
  })
}

test "an affordable request is fitted whole" {
  with_points(23_302, () => {
    receipt = submit_fitted(export())
    expect receipt.status() == 201 and receipt.json_at("request") == "null"
    expect receipt.int_at("cost") == 23_302 and receipt.int_at("available") == 0
    expect receipt.text_at("expires_at").starts_with("2027-03-01T09:10")
  })
}

test "a fitted charge is for the version in its receipt, which is repeated and settled" {
  with_points(1_000, () => {
    receipt = submit_fitted(export(), key: "first")
    expect receipt.status() == 201 and receipt.json_at("request") == export(4, 10, 20)
    expect receipt.int_at("cost") == 934 and receipt.int_at("available") == 66

    kill()
    start([])
    expect submit_fitted(export(), key: "first").body == receipt.body and available("ann") == 66

    expect settle(receipt, counted("customers", 5)).text_at("error") == "over_page_size"
    orders = `"orders":{"count":15,"fields":{"items":{"count":100}}}`
    expect settle(receipt, `{"customers":{"count":2,"fields":{` + orders + "}}}").body
      == `{"quoted_cost":934,"actual_cost":153,"refunded":781,"available":847}`

    pruned = submit_fitted(request(customers(100, 20, rating)))
    expect pruned.int_at("cost") == 102
    counts = `{"customers":{"count":1,"fields":{"rating":{"count":1}}}}`
    expect settle(pruned, counts).text_at("error") == "not_requested"

    expect operator().delete("/schemas/shop").status() == 204
    expect submit_fitted(export(), key: "first").body == receipt.body
  })
}

test "a fitted refusal says how long to wait for the cheapest version" {
  with_points(1_000, () => {
    _ = set_limits("ann", 1_000, 3_600)
    expect submit_fitted(export()).int_at("cost") == 934
    refused = submit_fitted(export())
    expect refused.status() == 429 and refused.text_at("error") == "over_allowance"
    expect refused.int_at("cost") == 23_302 and refused.int_at("available") == 66
    expect refused.int_at("least_cost") == 235 and refused.json_at("suggestion") == "null"
    expect refused.int_at("retry_after_seconds") == 169 and refused.header("retry-after") == "169"
    expect submit(export()).body == refused.body.replace(":169", ":null")

    wait(168s)
    expect submit_fitted(export()).status() == 429
    wait(1s)
    expect submit_fitted(export()).int_at("cost") == 235

    _ = set_limits("ann", 200, 3_600)
    for reply in [submit_fitted(export()), submit(export())] {
      expect reply.json_at("retry_after_seconds") == "null" and not reply.contains("retry-after")
    }
  })
}

test "fitted charges that arrive together use every point, and none twice" {
  set_time_limit(5m)
  with_points(1_000, () => {
    query = request(`"customers":{"page_size":100,"min_page_size":10}`)
    replies = simulate(only: [], () => tasks.map_index(20, _ => submit_fitted(query)))
    outcomes = replies.map(reply => if reply.status() == 201 {
      "{reply.int_at("cost")} {reply.json_at("request")}"
    } else {
      "{reply.status()} {reply.text_at("error")}"
    })

    expect outcomes.count(outcome => outcome == "102 null") == 9
    expect outcomes.has("82 " + query.replace("100", "80"))
    expect outcomes.count(outcome => outcome == "429 over_allowance") == 10
    expect available("ann") == 0
  })
}

test "a fitted charge whose points are taken first is fitted to what's left" {
  with_points(1_000, () => {
    replies = simulate(only: [], () => tasks.map_index(2, i => {
      if i == 0 { submit_fitted(export()) } else { submit(export(1, 10, 20)) }
    }))

    expect (replies[0].int_at("cost"), replies[1].status(), available("ann")) is (934, 429, 66)
      | (701, 201, 64)
  })
}

test "a fitted charge goes by one set of prices, even if they change meanwhile" {
  with_points(1_000, () => {
    cheaper = shop_json.replace(`"Item": {"cost": 1}`, `"Item": {"cost": 0}`)
    replies = simulate(only: [], () => tasks.map_index(2, i => {
      if i == 0 { submit_fitted(export()) } else { operator().put("/schemas/shop", cheaper) }
    }))

    receipt = replies[0]
    expect (receipt.int_at("request.fields.customers.page_size"), receipt.int_at("cost")) is (
      4,
      934,
    ) | (30, 992)
  })
}

test "twins with one key get the same receipt, and not a refusal for the points that it spent" {
  with_points(1_000, () => {
    replies =
      simulate(only: [], () => tasks.map_index(3, _ => submit_fitted(export(), key: "first")))
    expect replies.all(reply => reply.status() == 201 and reply.body == replies[0].body)
    expect available("ann") == 66
  })
}

test "whatever fails, an acknowledged fitted charge is kept, and a retry isn't charged again" {
  with_points(1_000, () => {
    reply = simulate(() => submit_fitted(export(), key: "first"))
    if reply.end is :status(201) { expect available("ann") == 66 }
    expect submit_fitted(export(), key: "first").json_at("request") == export(4, 10, 20)
    expect available("ann") == 66
  })
}
