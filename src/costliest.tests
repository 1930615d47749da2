import ./samples { circular_query, orders_query, shop_plan, shop_query }

fn shares(query: Str) -> Text {
  branch(shop_plan(query)).map(share => "{share.path}={share.price}").join(" ")
}

test "each level has its share of the whole request, and free fields are left out" {
  expect shares(orders_query(10, 10, 10))
    == "customers=1332 customers.orders=1320 customers.orders.items=1200"
  expect shares(shop_query(`{"version":{}}`)) == ""
}

test "the costliest branch needn't be the deepest, or have the largest page" {
  customers = `"customers":{"page_size":10,"fields":{"orders":{"page_size":1},"credit":{}}}`
  expect shares(shop_query(`{"tags":{"page_size":50},` + customers + "}"))
    == "customers=92 customers.credit=50"
}

test "the first field wins a tie" {
  expect shares(shop_query(`{"z":{"field":"tags","page_size":5},"tags":{"page_size":5}}`)) == "z=6"
}

test "a branch that's too costly to count is followed to its end" {
  found = branch(shop_plan(circular_query(15)))
  expect found.size == 31 and found.all(share => share.price == priceless)
}

// A list of customers, with `rounds` lists of orders nested in it. Every page has 100 records.
fn nested_lists(key: Str, rounds: Int) -> Text {
  down = `"orders":{"page_size":100,"fields":{"customer":{"fields":{`.repeat(rounds)
  "\"{key}\":"
    + `{"field":"customers","page_size":100,"fields":{`
    + down
    + "}}}}".repeat(rounds)
    + "}}"
}

test "of two branches that are too costly to count, the costlier is named" {
  (trillions, far_more) = (nested_lists("trillions", 5), nested_lists("far_more", 15))
  expect shares(shop_query("\{{trillions},{far_more}}")).starts_with("far_more=")
  expect shares(shop_query("\{{far_more},{trillions}}")).starts_with("far_more=")
}
