// What the scenes share. They run the real server on a simulated network, disk and clock.
import json
import server/scenarios { Reply, TestClient, as_user }
import ./main

pub fn with_server(scene: fn()) {
  tokens = [
    "OPERATOR_TOKENS=olga:olga-secret-test-token", "GATEWAY_TOKENS=edge:edge-secret-test-token",
  ]
  scenarios.run(main.main, settings: tokens, scene)
}

pub fn client(name: Str) -> TestClient {
  as_user(name).with_header("authorization", "Bearer {name}-secret-test-token")
}

pub fn operator() -> TestClient { client("olga") }
pub fn gateway() -> TestClient { client("edge") }

pub fn set_limits(caller: Str, ceiling: Int, refill_per_hour: Int) -> Reply {
  limits = json.object().put("ceiling", ceiling).put("refill_per_hour", refill_per_hour)
  operator().put("/allowances/{caller}", limits.finish())
}

pub fn available(caller: Str) -> Int { gateway().get("/allowances/{caller}").int_at("available") }
