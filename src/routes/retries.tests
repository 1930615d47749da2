// Scenes about idempotency keys.
import runtime
import tasks
import server/scenarios { Reply, anonymous, fill_in_path, kill, served_routes, start, stored_rows }
import ../samples { counted, customers_query, export, one_customer, page, shop_query }
import ../scenes {
  available, gateway, operator, set_limits, settle, submit, submit_fitted, with_points, with_server,
}

with scenarios

const api_json = `{"fields":{"free":{"cost":0},"dear":{"cost":1000000}}}`
const free_request = `{"schema":"api","fields":{"free":{},"dear":{"optional":true}}}`

test "a full memory refuses a charge, but refunds a settlement that has a key, and only once" {
  with_points(1_000, minimum: 10, () => {
    receipt = submit(page)
    runtime.simulate_memory_shortage(true)
    expect gateway().post("/allowances/ann/{each("charges", "fitted-charges")}", page).body
      == `{"error":"memory","message":"there's no room to save it"}`
    expect settle(receipt, one_customer, key: "first").body
      == `{"quoted_cost":102,"actual_cost":10,"refunded":92,"available":990}`
    expect settle(receipt, one_customer, key: "first").text_at("error") == "no_open_charge"

    runtime.simulate_memory_shortage(false)
    kill()
    start([])
    expect settle(receipt, one_customer, key: "first").status() == 404
    expect available("ann") == 990
  })
}

test "a full memory still repeats the replies that it had remembered" {
  with_points(1_000, minimum: 10, () => {
    receipt = submit(page, key: "charge")
    settled = settle(receipt, one_customer, key: "settle")
    runtime.simulate_memory_shortage(true)
    expect submit(page, key: "charge").body == receipt.body
    expect settle(receipt, one_customer, key: "settle").body == settled.body
    expect available("ann") == 990
  })
}

test "settlements that arrive together in a full memory refund once" {
  with_points(1_000, minimum: 10, () => {
    receipt = submit(page)
    expect submit(page).status() == 201  // so that the ceiling wouldn't hide a second refund
    runtime.simulate_memory_shortage(true)
    statuses = simulate(only: [], () => tasks.map_index(3, i => {
      settle(receipt, one_customer, key: if i == 0 { "other" } else { "twin" }).status()
    }))

    runtime.simulate_memory_shortage(false)
    expect statuses.sorted() == [200, 404, 404]
    expect available("ann") == 888
  })
}

test "whatever fails in a full memory, an acknowledged refund is kept, and isn't given again" {
  with_points(1_000, minimum: 10, () => {
    receipt = submit(page)
    expect submit(page).status() == 201
    runtime.simulate_memory_shortage(true)
    reply = simulate(() => settle(receipt, one_customer, key: "first"))
    if reply.end is :status(200) { expect available("ann") == 888 }
    _ = settle(receipt, one_customer, key: "first")
    runtime.simulate_memory_shortage(false)
    expect available("ann") == 888
  })
}

fn key_of(bytes: Size) -> Text { "k".repeat(bytes) }

fn expect_too_long(reply: Reply) {
  expect reply.status() == 400 and reply.text_at("error") == "idempotency_key_too_long"
}

test "a settlement with a key of 255 bytes is repeated, even after a restart" {
  with_points(1_000, minimum: 10, () => {
    (receipt, key) = (submit(page), key_of(255))
    first = settle(receipt, one_customer, key: key).body
    expect first == `{"quoted_cost":102,"actual_cost":10,"refunded":92,"available":990}`
    expect settle(receipt, one_customer, key: key).body == first
    kill()
    start([])
    expect settle(receipt, one_customer, key: key).body == first
    expect available("ann") == 990
  })
}

test "a free fitted charge may have a key of 255 bytes, and no more" {
  with_server(() => {
    expect operator().put("/schemas/api", api_json).status() == 201
    expect set_limits("eve", 0, 0).status() == 201
    receipt = submit_fitted(free_request, caller: "eve", key: key_of(255))
    expect receipt.status() == 201 and receipt.int_at("cost") == 0
    expect receipt.json_at("request") == `{"schema":"api","fields":{"free":{}}}`
    expect submit_fitted(free_request, caller: "eve", key: key_of(255)).body == receipt.body
    for bytes in [256, 8_000, 9_000] {
      expect_too_long(submit_fitted(free_request, caller: "eve", key: key_of(bytes)))
    }
  })
}

test "a long key is refused whatever the balance is, but after sign-in, and not on a quote" {
  with_points(1_000, minimum: 10, () => {
    expect set_limits("eve", 0, 0).status() == 201
    client = gateway(key: key_of(256))
    path = "/allowances/{each("ann", "eve")}/{each("charges", "fitted-charges")}"
    expect_too_long(client.post(path, page))
    expect available("ann") == 1_000
    expect client.post("/quotes", page).int_at("cost") == 102
    expect anonymous().with_header("idempotency-key", key_of(256)).post(path, page).status() == 401
  })
}

test "a settlement with a long key leaves its charge open" {
  with_points(1_000, minimum: 10, () => {
    receipt = submit(page)
    expect_too_long(settle(receipt, one_customer, key: key_of(256)))
    expect available("ann") == 898
    expect settle(receipt, one_customer, key: "short").int_at("available") == 990
  })
}

test "an operator's write with a long key changes nothing" {
  with_points(1_000, minimum: 10, () => {
    client = operator().with_header("idempotency-key", key_of(256))
    limits = `{"ceiling":5,"refill_per_hour":0}`
    for (path, body) in [("/schemas/shop", api_json), ("/allowances/ann", limits)] {
      shown = operator().get(path).body
      expect_too_long(client.put(path, body))
      expect_too_long(client.delete(path))
      expect client.get(path).body == shown
    }
  })
}

// Returns a body that a route with this pattern accepts.
fn body_for(method: Str, pattern: Str) -> Text {
  if method is "GET" | "DELETE" { return "" }
  if pattern == "/schemas/:name" { return api_json }
  if pattern == "/allowances/:caller" { return `{"ceiling":5,"refill_per_hour":0}` }
  if pattern.ends_with("/settlement") { "\{\"counts\":{one_customer}}" } else { page }
}

// It finds the routes by itself. Ann can pay for a page, Bo for a cut one, and Eve for neither.
test "every write refuses a long key and saves nothing, and every read ignores one" {
  set_time_limit(5m)
  with_points(1_000, minimum: 10, () => {
    expect set_limits("bo", 50, 0).status() == 201
    expect set_limits("eve", 0, 0).status() == 201
    id = submit(page).text_at("id")
    saved = stored_rows()

    // Bytes count as they're sent, with any quotes or escapes.
    key = each(key_of(256), key_of(30_000), "é".repeat(128), "\"{key_of(254)}\"", "%6b".repeat(86))
    for (method, pattern) in served_routes() {
      body = body_for(method, pattern)
      for path in fill_in_path(pattern, ["ann", "bo", "eve", "shop", id]) {
        reply = operator().with_header("idempotency-key", key).call(method, path, body)
        if method == "GET" or path == "/quotes" {
          expect reply.body == operator().call(method, path, body).body
          continue
        }

        expect_too_long(reply)
        stranger = anonymous().with_header("idempotency-key", key)
        expect stranger.call(method, path, body).status() == 401
        expect gateway(key).call(method, path, body).status()
          == if method == "POST" { 400 } else { 403 }
      }
    }

    expect stored_rows() == saved
  })
}

test "a long key can't hide behind a second one" {
  with_points(1_000, minimum: 10, () => {
    route = each("charges", "fitted-charges")
    var call = gateway(key: "short").new_request("POST", "/allowances/ann/{route}", page)
    call.headers.push(("idempotency-key", key_of(256)))
    expect call.send().status() == 400 and available("ann") == 1_000
  })
}

test "a key can't be used again for another request, or on the other route" {
  with_points(1_000, () => {
    expect submit(page, key: "a").int_at("available") == 898
    for reply in [submit(customers_query(50), key: "a"), submit_fitted(page, key: "a")] {
      expect reply.status() == 409 and reply.text_at("error") == "key_reused"
    }

    expect available("ann") == 898
  })
}

test "a key belongs to whoever sent it" {
  with_points(1_000, () => {
    gateways = submit(page, key: "a")
    operators = operator().with_header("idempotency-key", "a").post("/allowances/ann/charges", page)
    expect gateways.status() == 201 and gateways.int_at("available") == 898
    expect operators.status() == 201 and operators.int_at("available") == 796
    expect operators.text_at("id") != gateways.text_at("id")
    expect submit(page, key: "a").body == gateways.body and available("ann") == 796
  })
}

test "a refused settlement can be corrected under its key, and only that key repeats it" {
  with_points(1_000, () => {
    receipt = submit(page)
    refused = settle(receipt, counted("customers", 101), key: "s")
    expect refused.status() == 422 and refused.text_at("error") == "over_page_size"
    for _ in 0..2 {
      settled = settle(receipt, one_customer, key: "s")
      expect settled.status() == 200
      expect settled.body == `{"quoted_cost":102,"actual_cost":3,"refunded":99,"available":997}`
    }

    other = settle(receipt, one_customer, key: "t")
    expect other.status() == 404 and other.text_at("error") == "no_open_charge"
  })
}

test "a charge that's repeated after it was settled gets its first receipt" {
  with_points(1_000, () => {
    receipt = submit(page, key: "a")
    expect settle(receipt, one_customer).status() == 200
    again = submit(page, key: "a")
    expect again.body == receipt.body and again.int_at("available") == 898
    expect available("ann") == 997
  })
}

test "a refused fitted charge can be sent again with its key, and is then fitted afresh" {
  with_points(110, () => {
    earlier = submit(page)
    expect earlier.int_at("available") == 8
    query = shop_query(
      `{"customers":{"page_size":100,"min_page_size":10,"fields":{"orders":{"page_size":5}}}}`
    )
    refused = submit_fitted(query, key: "f")
    expect refused.status() == 429
    expect refused.int_at("cost") == 802 and refused.int_at("least_cost") == 42

    expect settle(earlier, one_customer).int_at("available") == 107
    receipt = submit_fitted(query, key: "f")
    expect receipt.status() == 201 and receipt.json_at("request") == query.replace("100", "13")
    expect receipt.int_at("cost") == 106 and receipt.int_at("available") == 1
    expect submit_fitted(query, key: "f").body == receipt.body
  })
}

test "twins with one key get the same receipt, and not a refusal for the points that it spent" {
  with_points(1_000, () => {
    replies =
      simulate(only: [], () => tasks.map_index(3, _ => submit_fitted(export(), key: "first")))
    expect replies.all(reply => reply.status() == 201 and reply.body == replies[0].body)
    expect available("ann") == 66
  })
}

test "whatever fails, an acknowledged fitted charge is kept, and a retry isn't charged again" {
  with_points(1_000, () => {
    reply = simulate(() => submit_fitted(export(), key: "first"))
    if reply.end is :status(201) { expect available("ann") == 66 }
    expect submit_fitted(export(), key: "first").json_at("request") == export(4, 10, 20)
    expect available("ann") == 66
  })
}
