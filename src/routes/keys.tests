// Scenes about an idempotency key's length.
import server/scenarios { Reply, anonymous, fill_in_path, kill, served_routes, start, stored_rows }
import ../samples { one_customer, page }
import ../scenes {
  available, gateway, operator, set_limits, settle, submit, submit_fitted, with_points, with_server,
}

with scenarios

const api_json = `{"fields":{"free":{"cost":0},"dear":{"cost":1000000}}}`
const free_request = `{"schema":"api","fields":{"free":{},"dear":{"optional":true}}}`

fn key_of(bytes: Size) -> Text { "k".repeat(bytes) }

fn expect_too_long(reply: Reply) {
  expect reply.status() == 400 and reply.text_at("error") == "idempotency_key_too_long"
}

test "a settlement with a key of 255 bytes is repeated, even after a restart" {
  with_points(1_000, minimum: 10, () => {
    (receipt, key) = (submit(page), key_of(255))
    first = settle(receipt, one_customer, key: key).body
    expect first == `{"quoted_cost":102,"actual_cost":10,"refunded":92,"available":990}`
    expect settle(receipt, one_customer, key: key).body == first
    kill()
    start([])
    expect settle(receipt, one_customer, key: key).body == first
    expect available("ann") == 990
  })
}

test "a free fitted charge may have a key of 255 bytes, and no more" {
  with_server(() => {
    expect operator().put("/schemas/api", api_json).status() == 201
    expect set_limits("eve", 0, 0).status() == 201
    receipt = submit_fitted(free_request, caller: "eve", key: key_of(255))
    expect receipt.status() == 201 and receipt.int_at("cost") == 0
    expect receipt.json_at("request") == `{"schema":"api","fields":{"free":{}}}`
    expect submit_fitted(free_request, caller: "eve", key: key_of(255)).body == receipt.body
    for bytes in [256, 8_000, 9_000] {
      expect_too_long(submit_fitted(free_request, caller: "eve", key: key_of(bytes)))
    }
  })
}

test "a long key is refused whatever the balance is, but after sign-in, and not on a quote" {
  with_points(1_000, minimum: 10, () => {
    expect set_limits("eve", 0, 0).status() == 201
    client = gateway(key: key_of(256))
    path = "/allowances/{each("ann", "eve")}/{each("charges", "fitted-charges")}"
    expect_too_long(client.post(path, page))
    expect available("ann") == 1_000
    expect client.post("/quotes", page).int_at("cost") == 102
    expect anonymous().with_header("idempotency-key", key_of(256)).post(path, page).status() == 401
  })
}

test "a settlement with a long key leaves its charge open" {
  with_points(1_000, minimum: 10, () => {
    receipt = submit(page)
    expect_too_long(settle(receipt, one_customer, key: key_of(256)))
    expect available("ann") == 898
    expect settle(receipt, one_customer, key: "short").int_at("available") == 990
  })
}

test "an operator's write with a long key changes nothing" {
  with_points(1_000, minimum: 10, () => {
    client = operator().with_header("idempotency-key", key_of(256))
    limits = `{"ceiling":5,"refill_per_hour":0}`
    for (path, body) in [("/schemas/shop", api_json), ("/allowances/ann", limits)] {
      shown = operator().get(path).body
      expect_too_long(client.put(path, body))
      expect_too_long(client.delete(path))
      expect client.get(path).body == shown
    }
  })
}

// Returns a body that a route with this pattern accepts.
fn body_for(method: Str, pattern: Str) -> Text {
  if method is "GET" | "DELETE" { return "" }
  if pattern == "/schemas/:name" { return api_json }
  if pattern == "/allowances/:caller" { return `{"ceiling":5,"refill_per_hour":0}` }
  if pattern.ends_with("/settlement") { "\{\"counts\":{one_customer}}" } else { page }
}

// It finds the routes by itself. Ann can pay for a page, Bo for a cut one, and Eve for neither.
test "every write refuses a long key and saves nothing, and every read ignores one" {
  set_time_limit(5m)
  with_points(1_000, minimum: 10, () => {
    expect set_limits("bo", 50, 0).status() == 201
    expect set_limits("eve", 0, 0).status() == 201
    id = submit(page).text_at("id")
    saved = stored_rows()

    // Bytes count as they're sent, with any quotes or escapes.
    key = each(key_of(256), key_of(30_000), "é".repeat(128), "\"{key_of(254)}\"", "%6b".repeat(86))
    for (method, pattern) in served_routes() {
      body = body_for(method, pattern)
      for path in fill_in_path(pattern, ["ann", "bo", "eve", "shop", id]) {
        reply = operator().with_header("idempotency-key", key).call(method, path, body)
        if method == "GET" or path == "/quotes" {
          expect reply.body == operator().call(method, path, body).body
          continue
        }

        expect_too_long(reply)
        stranger = anonymous().with_header("idempotency-key", key)
        expect stranger.call(method, path, body).status() == 401
        expect gateway(key).call(method, path, body).status()
          == if method == "POST" { 400 } else { 403 }
      }
    }

    expect stored_rows() == saved
  })
}

test "a long key can't hide behind a second one" {
  with_points(1_000, minimum: 10, () => {
    route = each("charges", "fitted-charges")
    var call = gateway(key: "short").new_request("POST", "/allowances/ann/{route}", page)
    call.headers.push(("idempotency-key", key_of(256)))
    expect call.send().status() == 400 and available("ann") == 1_000
  })
}
