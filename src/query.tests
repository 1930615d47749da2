import error
import sim
import ./samples { Api, circular_query, orders_query, shop_plan, shop_query }
import ./usage { Counted }

fn price_of(query: Str) -> Int { cost.total_price(shop_plan(query)) }

test "nested pages multiply" {
  expect price_of(orders_query(1, 1, 1)) == 9
  expect price_of(orders_query(10, 10, 10)) == 1_332
  expect price_of(orders_query(100, 50, 20)) == 115_302
}

test "a plain value is paid for once for each record" {
  expect price_of(shop_query(`{"version":{}}`)) == 0
  expect price_of(shop_query(`{"customers":{"page_size":10,"fields":{"credit":{}}}}`)) == 62
}

test "a field that's asked for twice is paid for twice" {
  expect price_of(shop_query(`{"tags":{"page_size":10},"more":{"field":"tags","page_size":5}}`))
    == 17
}

test "a cost too large to count is priceless, and doesn't wrap around" {
  expect price_of(circular_query(1)) == 30_302
  expect price_of(circular_query(15)) == cost.priceless
}

fn problem_with(query: Str) -> Text {
  _ = shop_plan(query) catch error.Error(e) { return "{e.code} at {error.field_of(e)}" }
  "none"
}

test "a query that doesn't match the schema is refused, with the place" {
  for (fields, expected) in [
    (`{}`, "no_fields at fields"),
    (`{"orders":{"page_size":1}}`, "unknown_field at orders"),
    (`{"version":{"field":"nothing"}}`, "unknown_field at version"),
    (`{"tags":{}}`, "page_size_needed at tags"),
    (`{"tags":{"page_size":1001}}`, "page_too_large at tags"),
    (`{"tags":{"page_size":1000}}`, "none"),
    (`{"version":{"page_size":1}}`, "not_a_list at version"),
    (`{"tags":{"page_size":5,"min_page_size":5,"optional":true}}`, "none"),
    (`{"tags":{"page_size":5,"min_page_size":6}}`, "min_over_page_size at tags"),
    (`{"tags":{"min_page_size":1}}`, "page_size_needed at tags"),
    (`{"version":{"min_page_size":1}}`, "not_a_list at version"),
    (`{"version":{"fields":{"a":{}}}}`, "not_a_record at version"),
    (`{"customers":{"page_size":1,"fields":{"sku":{}}}}`, "unknown_field at customers.sku"),
  ] {
    expect problem_with(shop_query(fields)) == expected
  }
}

test "a single record takes no least page" {
  query = circular_query(1).replace(`"customer":{`, `"customer":{"min_page_size":1,`)
  expect problem_with(query) == "not_a_list at customers.orders.customer"
}

test "a query may be 32 levels deep" {
  expect problem_with(circular_query(15).replace(`"fields":{}`, `"fields":{"name":{}}`)) == "none"
  expect problem_with(circular_query(16)).starts_with("too_deep")
}

// Plays a gateway that knows nothing of plans. It runs the selections against the schema, pays for
// one fetch and one record at a time, and counts the records. Returns what it paid.
fn run(
  selections: Map<Name, Selection>,
  schema: Schema,
  offered: Map<Name, Field>,
  fills_pages: Bool,
  edit counts: Map<Name, Counted>,
) -> Int {
  var paid = 0
  for key, selection in selections {
    field = offered[selection.field else key]
    paid += field.cost
    record_type = schema.types[field.record_type else continue]
    edit counted = counts.get_or_insert(key, Counted { count: 0 })
    most = selection.page_size else 1
    records = if fills_pages { most } else { Sim.below(most + 1) }
    for _ in 0..records {
      counted.count += 1
      paid += record_type.cost
      if selection.fields is some(children) {
        paid += run(children, schema, record_type.fields, fills_pages, edit counted.fields)
      }
    }
  }

  paid
}

test "on any schema, running a request never costs more than its quote, and just that if it's full" (
  api: Api,
  fills_pages: Bool,
) {
  (schema, query) = (api.schema(), api.query())
  schema.check()
  var counts = Map<Name, Counted>()
  paid = run(query.fields, schema, schema.fields, fills_pages, edit counts)

  plan = query.plan(schema)
  quote = cost.total_price(plan)
  expect if fills_pages { paid == quote } else { paid <= quote }
  expect usage.used(plan, counts) == paid
}
