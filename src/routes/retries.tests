// Scenes about idempotency keys.
import runtime
import tasks
import server/scenarios {
  Reply, TestClient, anonymous, fill_in_path, kill, move_clock, served_routes, start, stored_rows,
}
import ../scenes { available, gateway, operator, set_limits, with_server }

with scenarios

// README.md's shop, with a minimum.
const shop_json = """
  \{"minimum_charge": 10,
  "fields": \{"customers": \{"cost": 2, "record_type": "Customer", "max_page_size": 100}},
  "types": \{
    "Customer": \{"cost": 1, "fields": \{
      "name": \{"cost": 0},
      "orders": \{"cost": 2, "record_type": "Order", "max_page_size": 100}}},
    "Order": \{"cost": 1}}}
  """

// It costs 102, and its counts earn a refund of 92.
const page = `{"schema":"shop","fields":{"customers":{"page_size":100}}}`
const counts = `{"counts":{"customers":{"count":1}}}`

const api_json = `{"fields":{"free":{"cost":0},"dear":{"cost":1000000}}}`
const free_request = `{"schema":"api","fields":{"free":{},"dear":{"optional":true}}}`

fn with_shop(scene: fn()) {
  with_server(() => {
    expect operator().put("/schemas/shop", shop_json).status() == 201
    expect operator().put("/schemas/api", api_json).status() == 201
    expect set_limits("ann", 1_000, 0).status() == 201
    expect set_limits("eve", 0, 0).status() == 201
    scene()
  })
}

fn keyed(key: Str) -> TestClient { gateway().with_header("idempotency-key", key) }

// Charges Ann for a page, and returns the path that settles it.
fn open_page() -> Text {
  settlement_of(gateway().post("/allowances/ann/charges", page))
}

fn settlement_of(receipt: Reply) -> Text {
  "/allowances/ann/charges/{receipt.text_at("id")}/settlement"
}

test "a full memory refuses a charge, but refunds a settlement that has a key, and only once" {
  with_shop(() => {
    settlement = open_page()
    runtime.simulate_memory_shortage(true)
    expect gateway().post("/allowances/ann/{each("charges", "fitted-charges")}", page).body
      == `{"error":"memory","message":"there's no room to save it"}`
    expect keyed("first").post(settlement, counts).body
      == `{"quoted_cost":102,"actual_cost":10,"refunded":92,"available":990}`
    expect keyed("first").post(settlement, counts).text_at("error") == "no_open_charge"

    runtime.simulate_memory_shortage(false)
    kill()
    start([])
    expect keyed("first").post(settlement, counts).status() == 404
    expect available("ann") == 990
  })
}

test "a full memory still repeats the replies that it had remembered" {
  with_shop(() => {
    receipt = keyed("charge").post("/allowances/ann/charges", page)
    settled = keyed("settle").post(settlement_of(receipt), counts)
    runtime.simulate_memory_shortage(true)
    expect keyed("charge").post("/allowances/ann/charges", page).body == receipt.body
    expect keyed("settle").post(settlement_of(receipt), counts).body == settled.body
    expect available("ann") == 990
  })
}

test "settlements that arrive together in a full memory refund once" {
  with_shop(() => {
    settlement = open_page()
    _ = open_page()  // so that the ceiling wouldn't hide a second refund
    runtime.simulate_memory_shortage(true)
    statuses = simulate(only: [], () => tasks.map_index(3, i => {
      keyed(if i == 0 { "other" } else { "twin" }).post(settlement, counts).status()
    }))

    runtime.simulate_memory_shortage(false)
    expect statuses.sorted() == [200, 404, 404]
    expect available("ann") == 888
  })
}

test "whatever fails in a full memory, an acknowledged refund is kept, and isn't given again" {
  with_shop(() => {
    settlement = open_page()
    _ = open_page()
    runtime.simulate_memory_shortage(true)
    reply = simulate(() => keyed("first").post(settlement, counts))
    if reply.end is :status(200) { expect available("ann") == 888 }
    _ = keyed("first").post(settlement, counts)
    runtime.simulate_memory_shortage(false)
    expect available("ann") == 888
  })
}

fn key_of(bytes: Size) -> Text { "k".repeat(bytes) }

fn expect_too_long(reply: Reply) {
  expect reply.status() == 400 and reply.text_at("error") == "idempotency_key_too_long"
}

test "a settlement with a key of 255 bytes is repeated, even after a restart" {
  with_shop(() => {
    (settlement, client) = (open_page(), keyed(key_of(255)))
    first = client.post(settlement, counts).body
    expect first == `{"quoted_cost":102,"actual_cost":10,"refunded":92,"available":990}`
    expect client.post(settlement, counts).body == first
    kill()
    start([])
    expect client.post(settlement, counts).body == first
    expect available("ann") == 990
  })
}

test "a free fitted charge may have a key of 255 bytes, and no more" {
  with_shop(() => {
    path = "/allowances/eve/fitted-charges"
    receipt = keyed(key_of(255)).post(path, free_request)
    expect receipt.status() == 201 and receipt.int_at("cost") == 0
    expect receipt.json_at("request") == `{"schema":"api","fields":{"free":{}}}`
    expect keyed(key_of(255)).post(path, free_request).body == receipt.body
    for bytes in [256, 8_000, 9_000] {
      expect_too_long(keyed(key_of(bytes)).post(path, free_request))
    }
  })
}

test "a long key is refused whatever the balance is, but after sign-in, and not on a quote" {
  with_shop(() => {
    client = keyed(key_of(256))
    path = "/allowances/{each("ann", "eve")}/{each("charges", "fitted-charges")}"
    expect_too_long(client.post(path, page))
    expect available("ann") == 1_000
    expect client.post("/quotes", page).int_at("cost") == 102
    expect anonymous().with_header("idempotency-key", key_of(256)).post(path, page).status() == 401
  })
}

test "a settlement with a long key leaves its charge open" {
  with_shop(() => {
    settlement = open_page()
    expect_too_long(keyed(key_of(256)).post(settlement, counts))
    expect available("ann") == 898
    expect keyed("short").post(settlement, counts).int_at("available") == 990
  })
}

test "an operator's write with a long key changes nothing" {
  with_shop(() => {
    client = operator().with_header("idempotency-key", key_of(256))
    limits = `{"ceiling":5,"refill_per_hour":0}`
    for (path, body) in [("/schemas/shop", api_json), ("/allowances/ann", limits)] {
      shown = operator().get(path).body
      expect_too_long(client.put(path, body))
      expect_too_long(client.delete(path))
      expect client.get(path).body == shown
    }
  })
}

// Returns a body that a route with this pattern accepts.
fn body_for(method: Str, pattern: Str) -> Str {
  if method is "GET" | "DELETE" { return "" }
  if pattern == "/schemas/:name" { return api_json }
  if pattern == "/allowances/:caller" { return `{"ceiling":5,"refill_per_hour":0}` }
  if pattern.ends_with("/settlement") { counts } else { page }
}

// It finds the routes by itself. Ann can pay for a page, Bo for a cut one, and Eve for neither.
test "every write refuses a long key and saves nothing, and every read ignores one" {
  set_time_limit(5m)
  with_shop(() => {
    _ = set_limits("bo", 50, 0)
    id = gateway().post("/allowances/ann/charges", page).text_at("id")
    saved = stored_rows()

    // Bytes count as they're sent, with any quotes or escapes.
    key = each(key_of(256), key_of(30_000), "é".repeat(128), "\"{key_of(254)}\"", "%6b".repeat(86))
    for (method, pattern) in served_routes() {
      body = body_for(method, pattern)
      for path in fill_in_path(pattern, ["ann", "bo", "eve", "shop", id]) {
        reply = operator().with_header("idempotency-key", key).call(method, path, body)
        if method == "GET" or path == "/quotes" {
          expect reply.body == operator().call(method, path, body).body
          continue
        }

        expect_too_long(reply)
        stranger = anonymous().with_header("idempotency-key", key)
        expect stranger.call(method, path, body).status() == 401
        expect keyed(key).call(method, path, body).status()
          == if method == "POST" { 400 } else { 403 }
      }
    }

    expect stored_rows() == saved
  })
}

test "a long key can't hide behind a second one" {
  with_shop(() => {
    route = each("charges", "fitted-charges")
    var call = keyed("short").new_request("POST", "/allowances/ann/{route}", page)
    call.headers.push(("idempotency-key", key_of(256)))
    expect call.send().status() == 400 and available("ann") == 1_000
  })
}

test "a clock that steps an hour forward ends an open charge, and forgets its key" {
  with_shop(() => {
    receipt = keyed("first").post("/allowances/ann/charges", page)
    expect receipt.int_at("available") == 898
    move_clock(1h)
    expect gateway().post(settlement_of(receipt), counts).status() == 404
    again = keyed("first").post("/allowances/ann/charges", page)
    expect again.status() == 201 and again.int_at("available") == 796
  })
}
