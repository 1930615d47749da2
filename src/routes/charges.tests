import server/scenarios
import ../samples { circular_query, orders_query, shop_json, shop_query }
import ../scenes { gateway, operator, with_server }

with scenarios

fn with_shop(scene: fn()) {
  with_server(() => {
    expect operator().put("/schemas/shop", shop_json).status() == 201
    scene()
  })
}

test "a quote is the worst-case cost" {
  with_shop(() => {
    expect gateway().post("/quotes", orders_query(10, 10, 10)).int_at("cost") == 1_332
    expect gateway().post("/quotes", circular_query(15)).json_at("cost") == "null"
  })
}

test "a query that can't be priced is refused" {
  with_shop(() => {
    other_schema = gateway().post("/quotes", orders_query(1, 1, 1).replace("shop", "bank"))
    expect other_schema.status() == 422 and other_schema.text_at("error") == "unknown_schema"
    expect gateway().post("/quotes", orders_query(1, 101, 1)).text_at("field") == "customers.orders"
    expect gateway().post("/quotes", orders_query(1, 0, 1)).status() == 400
    expect gateway().post("/quotes", circular_query(500)).status() == 400

    // If one of the two were dropped, the gateway might run the one that wasn't priced.
    repeated_key = shop_query(`{"tags":{"page_size":1000},"tags":{"page_size":1}}`)
    expect gateway().post("/quotes", repeated_key).status() == 400
  })
}
