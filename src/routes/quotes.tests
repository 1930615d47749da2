import server/scenarios
import ../samples {
  circular_query, customers_query, export, orders_query, shop_query, unmarked, version_query,
}
import ../scenes { available, gateway, quote, submit, with_points, with_shop }

with scenarios

test "a quote is the worst-case cost" {
  with_shop(() => {
    expect quote(orders_query(10, 10, 10)).int_at("cost") == 1_332
    expect quote(circular_query(15)).json_at("cost") == "null"
  })
}

test "a query that can't be priced is refused" {
  with_shop(() => {
    other_schema = quote(orders_query(1, 1, 1).replace("shop", "bank"))
    expect other_schema.status() == 422 and other_schema.text_at("error") == "unknown_schema"
    expect quote(orders_query(1, 101, 1)).text_at("field") == "customers.orders"
    expect quote(orders_query(1, 0, 1)).status() == 400
    expect quote(circular_query(500)).status() == 400

    // If one of the two were dropped, the gateway might run the one that wasn't priced.
    repeated_key = shop_query(`{"tags":{"page_size":1000},"tags":{"page_size":1}}`)
    expect quote(repeated_key).status() == 400
  })
}

test "a small request is quoted the minimum, and a large one is no dearer" {
  with_points(1_000, minimum: 10, () => {
    expect quote(customers_query(3)).body
      == `{"cost":10,"costliest_branch":[{"path":"customers","cost":5}]}`
    expect quote(customers_query(8)).int_at("cost") == 10
      and quote(customers_query(9)).int_at("cost") == 11
    orders = shop_query(`{"customers":{"page_size":100,"fields":{"orders":{"page_size":50}}}}`)
    expect quote(orders).int_at("cost") == 5_302
  })
}

test "the minimum is for the request as a whole, even if its fields are free" {
  with_points(1_000, minimum: 10, () => {
    expect quote(version_query).body == `{"cost":10,"costliest_branch":[]}`
    twice = shop_query(`{"customers":{"page_size":3},"more":{"field":"customers","page_size":2}}`)
    expect quote(twice).int_at("cost") == 10
  })
}

test "marks change neither a quote nor the charge for an affordable request" {
  with_points(30_000, () => {
    marked = export().replace(`"items":{`, `"items":{"optional":true,`)
    quoted = quote(marked)
    expect quoted.int_at("cost") == 23_302
    expect quoted.body == quote(unmarked(export())).body
    expect submit(marked).int_at("cost") == 23_302
  })
}

fn problem_with(path: Str, query: Str) -> Text {
  reply = gateway().post(path, query)
  expect reply.status() == 422
  "{reply.text_at("error")} at {reply.text_at("field")}"
}

test "a mark that makes no sense is refused, and nothing is charged" {
  with_points(30_000, () => {
    for path in ["/quotes", "/allowances/ann/charges", "/allowances/ann/fitted-charges"] {
      expect problem_with(path, export().replace(`"min_page_size":10`, `"min_page_size":11`))
        == "min_over_page_size at customers.orders"
      expect problem_with(path, shop_query(`{"report":{"min_page_size":1}}`))
        == "not_a_list at report"

      for mark in [
        `"min_page_size":0`,
        `"min_page_size":1000001`,
        `"min_page_size":1.5`,
        `"min_page_size":null`,
        `"optional":"yes"`,
        `"optional":null`,
      ] {
        query = shop_query(`{"customers":{"page_size":10,` + mark + "}}")
        expect gateway().post(path, query).status() == 400
      }
    }

    expect available("ann") == 30_000
  })
}
