// What the scenes share. They run the real server on a simulated network, disk and clock.
import json
import server/scenarios { Reply, TestClient, as_user }
import ./main
import ./samples { shop_json, tags_query }

pub fn with_server(scene: fn()) {
  tokens = [
    "OPERATOR_TOKENS=olga:olga-secret-test-token", "GATEWAY_TOKENS=edge:edge-secret-test-token",
  ]
  scenarios.run(main.main, settings: tokens, scene)
}

// The shop is saved, and nobody has an allowance yet.
pub fn with_shop(minimum: Int? = none, scene: fn()) {
  with_server(() => {
    saved = match minimum {
      some(points) => save_minimum("{points}")
      none => operator().put("/schemas/shop", shop_json)
    }

    expect saved.status() == 201
    scene()
  })
}

// The shop is saved, and Ann starts with this many points, which don't refill.
pub fn with_points(points: Int, minimum: Int? = none, scene: fn()) {
  with_shop(minimum, () => {
    expect set_limits("ann", points, 0).status() == 201
    scene()
  })
}

pub fn client(name: Str) -> TestClient {
  as_user(name).with_header("authorization", "Bearer {name}-secret-test-token")
}

pub fn operator() -> TestClient { client("olga") }

// Here and below, `key` is an idempotency key to send.
pub fn gateway(key: Str? = none) -> TestClient {
  edge = client("edge")
  if key is some(sent) { edge.with_header("idempotency-key", sent) } else { edge }
}

// Saves the shop, with this JSON as its minimum charge.
pub fn save_minimum(minimum: Str) -> Reply {
  operator().put("/schemas/shop", "\{\"minimum_charge\":{minimum},{shop_json[1..]}")
}

pub fn set_limits(caller: Str, ceiling: Int, refill_per_hour: Int) -> Reply {
  limits = json.object().put("ceiling", ceiling).put("refill_per_hour", refill_per_hour)
  operator().put("/allowances/{caller}", limits.finish())
}

pub fn available(caller: Str) -> Int { gateway().get("/allowances/{caller}").int_at("available") }

pub fn quote(query: Str) -> Reply { gateway().post("/quotes", query) }

pub fn submit(query: Str, caller: Str = "ann", key: Str? = none) -> Reply {
  gateway(key).post("/allowances/{caller}/charges", query)
}

pub fn submit_fitted(query: Str, caller: Str = "ann", key: Str? = none) -> Reply {
  gateway(key).post("/allowances/{caller}/fitted-charges", query)
}

pub fn settle(receipt: Reply, counts: Str, caller: Str = "ann", key: Str? = none) -> Reply {
  path = "/allowances/{caller}/charges/{receipt.text_at("id")}/settlement"
  gateway(key).post(path, "\{\"counts\":{counts}}")
}

// Gives Ann 100 points, and spends 60 of them on a page of 59 tags.
pub fn open_charge(refill_per_hour: Int = 0) -> Reply {
  _ = set_limits("ann", 100, refill_per_hour)
  receipt = submit(tags_query(59))
  expect receipt.status() == 201
  receipt
}
