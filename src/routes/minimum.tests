// Scenes in which a schema has a minimum charge.
import server/scenarios { Reply, kill, start }
import ../scenes { gateway, operator, set_limits, with_server }

with scenarios

// README.md's shop, with a free version.
const shop_json = """
  \{"fields": \{
    "customers": \{"cost": 2, "record_type": "Customer", "max_page_size": 100},
    "version": \{"cost": 0}},
  "types": \{
    "Customer": \{"cost": 1, "fields": \{
      "name": \{"cost": 0},
      "orders": \{"cost": 2, "record_type": "Order", "max_page_size": 100}}},
    "Order": \{"cost": 1}}}
  """

fn save_minimum(minimum: Str) -> Reply {
  operator().put("/schemas/shop", "\{\"minimum_charge\":{minimum},{shop_json[1..]}")
}

// The shop's minimum is 10, and Ann starts with this many points, which don't refill.
fn with_points(points: Int, scene: fn()) {
  with_server(() => {
    expect save_minimum("10").status() == 201
    expect set_limits("ann", points, 0).status() == 201
    scene()
  })
}

fn shown() -> Reply { gateway().get("/schemas/shop") }

test "a schema is shown with its minimum, unless that's 0" {
  with_points(1_000, () => {
    expect shown().int_at("minimum_charge") == 10
    kill()
    start([])
    expect shown().int_at("minimum_charge") == 10

    saved = if each(true, false) {
      save_minimum("0")
    } else {
      operator().put("/schemas/shop", shop_json)
    }

    expect saved.status() == 200 and saved.body == shown().body
    expect not shown().contains("minimum_charge")
  })
}

test "a minimum is a whole number from 0 to 1,000,000" {
  with_points(1_000, () => {
    before = shown().body
    for minimum in ["-1", "2.5", `"10"`, "null", "1000001"] {
      expect save_minimum(minimum).status() == 400
      expect shown().body == before
    }

    expect save_minimum("1000000").int_at("minimum_charge") == 1_000_000
  })
}
