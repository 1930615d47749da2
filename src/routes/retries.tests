// Scenes about idempotency keys.
import runtime
import tasks
import server/scenarios { Reply, TestClient, kill, start }
import ../scenes { available, gateway, operator, set_limits, with_server }

with scenarios

// README.md's shop, with a minimum.
const shop_json = """
  \{"minimum_charge": 10,
  "fields": \{"customers": \{"cost": 2, "record_type": "Customer", "max_page_size": 100}},
  "types": \{
    "Customer": \{"cost": 1, "fields": \{
      "name": \{"cost": 0},
      "orders": \{"cost": 2, "record_type": "Order", "max_page_size": 100}}},
    "Order": \{"cost": 1}}}
  """

// It costs 102, and its counts earn a refund of 92.
const page = `{"schema":"shop","fields":{"customers":{"page_size":100}}}`
const counts = `{"counts":{"customers":{"count":1}}}`

fn with_shop(scene: fn()) {
  with_server(() => {
    expect operator().put("/schemas/shop", shop_json).status() == 201
    expect set_limits("ann", 1_000, 0).status() == 201
    scene()
  })
}

fn keyed(key: Str) -> TestClient { gateway().with_header("idempotency-key", key) }

// Charges Ann for a page, and returns the path that settles it.
fn open_page() -> Text {
  settlement_of(gateway().post("/allowances/ann/charges", page))
}

fn settlement_of(receipt: Reply) -> Text {
  "/allowances/ann/charges/{receipt.text_at("id")}/settlement"
}

test "a full memory refuses a charge, but refunds a settlement that has a key, and only once" {
  with_shop(() => {
    settlement = open_page()
    runtime.simulate_memory_shortage(true)
    expect gateway().post("/allowances/ann/{each("charges", "fitted-charges")}", page).body
      == `{"error":"memory","message":"there's no room to save it"}`
    expect keyed("first").post(settlement, counts).body
      == `{"quoted_cost":102,"actual_cost":10,"refunded":92,"available":990}`
    expect keyed("first").post(settlement, counts).text_at("error") == "no_open_charge"

    runtime.simulate_memory_shortage(false)
    kill()
    start([])
    expect keyed("first").post(settlement, counts).status() == 404
    expect available("ann") == 990
  })
}

test "a full memory still repeats the replies that it had remembered" {
  with_shop(() => {
    receipt = keyed("charge").post("/allowances/ann/charges", page)
    settled = keyed("settle").post(settlement_of(receipt), counts)
    runtime.simulate_memory_shortage(true)
    expect keyed("charge").post("/allowances/ann/charges", page).body == receipt.body
    expect keyed("settle").post(settlement_of(receipt), counts).body == settled.body
    expect available("ann") == 990
  })
}

test "settlements that arrive together in a full memory refund once" {
  with_shop(() => {
    settlement = open_page()
    _ = open_page()  // so that the ceiling wouldn't hide a second refund
    runtime.simulate_memory_shortage(true)
    statuses = simulate(only: [], () => tasks.map_index(3, i => {
      keyed(if i == 0 { "other" } else { "twin" }).post(settlement, counts).status()
    }))

    runtime.simulate_memory_shortage(false)
    expect statuses.sorted() == [200, 404, 404]
    expect available("ann") == 888
  })
}

test "whatever fails in a full memory, an acknowledged refund is kept, and isn't given again" {
  with_shop(() => {
    settlement = open_page()
    _ = open_page()
    runtime.simulate_memory_shortage(true)
    reply = simulate(() => keyed("first").post(settlement, counts))
    if reply.end is :status(200) { expect available("ann") == 888 }
    _ = keyed("first").post(settlement, counts)
    runtime.simulate_memory_shortage(false)
    expect available("ann") == 888
  })
}
