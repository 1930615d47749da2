// Scenes in which a request says what may be cut.
import server/scenarios { Reply }
import ../samples { shop_query }
import ../scenes { available, gateway, operator, set_limits, with_server }

with scenarios

// README.md's shop, with a report, a customer's credit and an order's items.
const shop_json = """
  \{"fields": \{
    "customers": \{"cost": 2, "record_type": "Customer", "max_page_size": 100},
    "report": \{"cost": 50}},
  "types": \{
    "Customer": \{"cost": 1, "fields": \{
      "name": \{"cost": 0},
      "credit": \{"cost": 50},
      "orders": \{"cost": 2, "record_type": "Order", "max_page_size": 100}}},
    "Order": \{"cost": 1, "fields": \{
      "items": \{"cost": 2, "record_type": "Item", "max_page_size": 100}}},
    "Item": \{"cost": 1}}}
  """

// Ann starts with this many points, which don't refill.
fn with_points(points: Int, scene: fn()) {
  with_server(() => {
    expect operator().put("/schemas/shop", shop_json).status() == 201
    expect set_limits("ann", points, 0).status() == 201
    scene()
  })
}

const charges = "/allowances/ann/charges"

fn submit(query: Str) -> Reply { gateway().post(charges, query) }

// An invoice export, which is no use without all 10 orders of a customer and all 20 of their items.
fn export(customers: Int = 100, orders: Int = 10, items: Int = 20) -> Text {
  item_list = `"items":{"page_size":` + "{items}" + `,"min_page_size":20}`
  order_list = `"orders":{"page_size":` + "{orders}" + `,"min_page_size":10,"fields":{` + item_list
  shop_query(`{"customers":{"page_size":` + "{customers}" + `,"fields":{` + order_list + "}}}}}")
}

fn without_least(query: Str, least: Int) -> Text { query.replace(",\"min_page_size\":{least}", "") }
fn unmarked(query: Str) -> Text { without_least(without_least(query, 10), 20) }

test "marks change neither a quote nor the charge for an affordable request" {
  with_points(30_000, () => {
    marked = export().replace(`"items":{`, `"items":{"optional":true,`)
    quote = gateway().post("/quotes", marked)
    expect quote.int_at("cost") == 23_302
    expect quote.body == gateway().post("/quotes", unmarked(export())).body
    expect submit(marked).int_at("cost") == 23_302
  })
}

fn problem_with(path: Str, query: Str) -> Text {
  reply = gateway().post(path, query)
  expect reply.status() == 422
  "{reply.text_at("error")} at {reply.text_at("field")}"
}

test "a mark that makes no sense is refused, and nothing is charged" {
  with_points(30_000, () => {
    for path in ["/quotes", charges] {
      expect problem_with(path, export().replace(`"min_page_size":10`, `"min_page_size":11`))
        == "min_over_page_size at customers.orders"
      expect problem_with(path, shop_query(`{"report":{"min_page_size":1}}`))
        == "not_a_list at report"

      for mark in [
        `"min_page_size":0`,
        `"min_page_size":1000001`,
        `"min_page_size":1.5`,
        `"min_page_size":null`,
        `"optional":"yes"`,
        `"optional":null`,
      ] {
        query = shop_query(`{"customers":{"page_size":10,` + mark + "}}")
        expect gateway().post(path, query).status() == 400
      }
    }

    expect available("ann") == 30_000
  })
}

// Gives Ann a new allowance of this many points.
fn restart_with(points: Int) {
  expect operator().delete("/allowances/ann").status() == 204
  expect set_limits("ann", points, 0).status() == 201
}

fn suggestion_for(query: Str) -> (Text, Int) {
  refused = submit(query)
  (refused.json_at("suggestion.request"), refused.int_at("suggestion.cost"))
}

test "a suggestion keeps each list at or above its least page, and keeps the marks" {
  with_points(1_000, () => {
    expect suggestion_for(export()) == (export(4, 10, 20), 934)
    expect suggestion_for(without_least(export(), 10)) == (without_least(export(7, 6, 20), 10), 989)
    expect suggestion_for(unmarked(export())) == (unmarked(export(10, 8, 9)), 992)

    restart_with(235)
    expect suggestion_for(export()) == (export(1, 10, 20), 235)
    restart_with(234)
    expect submit(export()).json_at("suggestion") == "null"
  })
}

fn least_cost(query: Str) -> Int { submit(query).int_at("least_cost") }

test "a refusal gives the cost of the cheapest permitted version" {
  with_points(1_000, () => {
    expect least_cost(export()) == 235
    expect least_cost(without_least(export(), 10)) == 28
    expect least_cost(unmarked(export())) == 9
  })
}

test "a mark that's sent with its default stays in a suggestion" {
  with_points(10, () => {
    query = shop_query(`{"customers":{"page_size":99,"min_page_size":1,"optional":false}}`)
    expect suggestion_for(query) == (query.replace("99", "8"), 10)
  })
}

fn customers(page_size: Int, least: Int, fields: Str) -> Text {
  "\"customers\":\{\"page_size\":{page_size},\"min_page_size\":{least},\"fields\":\{{fields}}}"
}

fn request(fields: Str) -> Text { shop_query("\{{fields}}") }

const credit = `"credit":{"optional":true}`
const name = `"name":{"optional":true}`
const report = `"report":{"optional":true}`

fn optional_orders(page_size: Int) -> Text {
  `"orders":{"page_size":` + "{page_size}" + `,"optional":true}`
}

fn optional_customers(page_size: Int) -> Text {
  `"customers":{"page_size":` + "{page_size}" + `,"min_page_size":5,"optional":true}`
}

test "an optional field stays if the least pages leave room for it" {
  with_points(1_000, () => {
    query = request(`"customers":{"page_size":100,"fields":{` + credit + "}}")
    expect suggestion_for(query) == (query.replace("100", "19"), 971)
    expect suggestion_for(request(customers(100, 20, credit)))
      == (request(customers(100, 20, "")), 102)
  })
}

test "optional fields are put back in written order, past any that's too costly" {
  with_points(100, () => {
    query = request(customers(10, 10, "{credit},{optional_orders(20)},{name}"))
    expect suggestion_for(query) == (request(customers(10, 10, "{optional_orders(6)},{name}")), 92)
    restart_with(520)
    expect suggestion_for(query) == (request(customers(10, 10, "{credit},{name}")), 512)
    restart_with(11)
    expect submit(query).json_at("suggestion") == "null" and least_cost(query) == 12
  })
}

test "a suggestion keeps at least one top-level field" {
  with_points(6, () => {
    query = request("{report},{optional_customers(10)}")
    expect submit(query).json_at("suggestion") == "null" and least_cost(query) == 7
    restart_with(49)
    expect suggestion_for(query) == (request(optional_customers(10)), 12)
    restart_with(50)
    expect suggestion_for(query) == (request(report), 50)
    restart_with(57)
    expect suggestion_for(query) == (request("{report},{optional_customers(5)}"), 57)
  })
}
