import error
import sim
import ./samples { Shape, orders_query, shop_plan }

// The request was quoted at 1,332.
fn used_by_orders(counts: Str) -> Int {
  used(shop_plan(orders_query(10, 10, 10)), json.decode<Map<Name, Counted>>(counts))
}

test "only what came back is paid for" {
  expect used_by_orders(`{"customers":{"count":0}}`) == 2
  orders = `"orders":{"count":7,"fields":{"items":{"count":20}}}`
  expect used_by_orders(`{"customers":{"count":3,"fields":{` + orders + "}}}")
    == 2 + 3 * 3 + 7 * 3 + 20
}

test "a field that isn't counted is paid for in full, for each parent that came back" {
  expect used_by_orders(`{}`) == 1_332
  expect used_by_orders(`{"customers":{"count":3}}`) == 2 + 3 * 133
}

fn problem_with(counts: Str) -> Text {
  _ = used_by_orders(counts) catch error.Error(e) { return "{e.code} at {error.field_of(e)}" }
  "none"
}

test "counts that the request couldn't have returned are refused" {
  for (counts, expected) in [
    (`{"customers":{"count":11}}`, "over_page_size at customers"),
    (`{"customers":{"count":3,"fields":{"orders":{"count":30}}}}`, "none"),
    (
      `{"customers":{"count":3,"fields":{"orders":{"count":31}}}}`,
      "over_page_size at customers.orders",
    ),
    (
      `{"customers":{"count":3,"fields":{"order":{"count":1}}}}`,
      "not_requested at customers.order",
    ),
  ] {
    expect problem_with(counts) == expected
  }
}

// Plays a gateway that fetches each branch once, pays for one fetch and one record at a time, and
// counts the records. Returns what it paid.
fn run(branches: [Branch], fills_pages: Bool, edit counts: Map<Name, Counted>) -> Int {
  var paid = 0
  for branch in branches {
    paid += branch.fetch_cost
    edit counted = counts.get_or_insert(branch.key, Counted { count: 0 })
    records = if fills_pages { branch.page_size } else { Sim.below(branch.page_size + 1) }
    for _ in 0..records {
      counted.count += 1
      paid += branch.record_cost + run(branch.children, fills_pages, edit counted.fields)
    }
  }

  paid
}

test "a result that's walked record by record costs what its counts say, and the quote if it's full" (
  shape: Shape,
  fills_pages: Bool,
) {
  plan = samples.plan_of(shape)
  var counts = Map<Name, Counted>()
  paid = run(plan, fills_pages, edit counts)
  expect used(plan, counts) == paid
  quote = cost.total_price(plan)
  expect if fills_pages { paid == quote } else { paid <= quote }
}
