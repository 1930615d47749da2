// A small shop, which the tests share.
import json
import ./cost { Branch }
import ./query { Query }
import ./schema { Schema }

pub const shop_json = """
  \{"fields": \{
    "customers": \{"cost": 2, "record_type": "Customer", "max_page_size": 100},
    "tags": \{"cost": 1, "record_type": "Tag", "max_page_size": 1000},
    "version": \{"cost": 0}},
  "types": \{
    "Customer": \{"cost": 1, "fields": \{
      "name": \{"cost": 0},
      "credit": \{"cost": 5},
      "orders": \{"cost": 2, "record_type": "Order", "max_page_size": 100}}},
    "Order": \{"cost": 1, "fields": \{
      "customer": \{"cost": 1, "record_type": "Customer"},
      "items": \{"cost": 2, "record_type": "Item", "max_page_size": 100}}},
    "Item": \{"cost": 1, "fields": \{"sku": \{"cost": 0}}},
    "Tag": \{"cost": 1}}}
  """

pub fn shop_query(fields: Str) -> Text { `{"schema":"shop","fields":` + fields + "}" }

pub fn shop_plan(query: Str) -> List<Branch> {
  json.decode<Query>(query).plan(json.decode<Schema>(shop_json))
}

// Customers, their orders and each order's items. This costs
// 2 + customers * (3 + orders * (3 + items)).
pub fn orders_query(customers: Int, orders: Int, items: Int) -> Text {
  item_list = `"items":{"page_size":` + "{items}" + `,"fields":{"sku":{}}}`
  order_list = `"orders":{"page_size":` + "{orders}" + `,"fields":{` + item_list + "}}"
  shop_query(
    `{"customers":{"page_size":` + "{customers}" + `,"fields":{"name":{},` + order_list + "}}}"
  )
}

// Customers, and then their orders and each order's customer, `rounds` times over. Every page has
// 100 records, and it's 1 + 2 * rounds levels deep.
pub fn circular_query(rounds: Int) -> Text {
  down = `"orders":{"page_size":100,"fields":{"customer":{"fields":{`.repeat(rounds)
  shop_query(`{"customers":{"page_size":100,"fields":{` + down + "}}}}".repeat(rounds) + "}}}")
}

type Small = Int where 0 <= it <= 5
type Depth = Int where 0 <= it <= 3

pub data Part { depth: Depth, fetch_cost: Small, record_cost: Small, extra_records: Small }

// A request of any shape, with numbers that are small enough for its result to be walked through.
pub data Shape { parts: List<Part> }

pub fn plan_of(shape: Shape) -> List<Branch> {
  var plan = List<Branch>()
  for at, part in shape.parts {
    Part { depth, fetch_cost, record_cost, extra_records } = part
    branch = Branch {
      key: "f{at}",
      fetch_cost,
      record_cost,
      page_size: 1 + extra_records,
      children: [],
    }

    attach(edit plan, branch, depth)
  }

  plan
}

fn attach(edit siblings: List<Branch>, take branch: Branch, depth: Int) {
  if depth == 0 or siblings.is_empty() { return siblings.push(branch) }
  last = siblings.size - 1
  attach(edit siblings[last].children, branch, depth - 1)
}
