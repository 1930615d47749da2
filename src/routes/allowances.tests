import server/scenarios { kill, start, wait }
import ../scenes { available, gateway, operator, set_limits, with_server }

with scenarios

test "an allowance starts full, and a lower ceiling cuts it at once" {
  with_server(() => {
    expect set_limits("ann", 1_000, 0).status() == 201
    expect available("ann") == 1_000
    expect set_limits("ann", 300, 0).status() == 200
    expect available("ann") == 300
  })
}

test "a higher ceiling is reached by refilling, even while the server is down" {
  with_server(() => {
    _ = set_limits("ann", 0, 60)
    expect set_limits("ann", 100, 60).int_at("available") == 0
    kill()
    wait(10m)
    start([])
    expect available("ann") == 10
    wait(3h)
    expect available("ann") == 100
  })
}

test "allowances are listed and removed" {
  with_server(() => {
    for caller in ["bo", "ann@example.com"] { _ = set_limits(caller, 5, 0) }
    first = operator().get("/allowances?limit=1")
    expect first.text_at("allowances.0.caller") == "ann@example.com"
    expect operator().get("/allowances?from={first.text_at("next")}").text_at("allowances.0.caller")
      == "bo"

    expect operator().delete("/allowances/bo").status() == 204
    expect operator().delete("/allowances/bo").status() == 404
    expect gateway().get("/allowances/bo").text_at("error") == "unknown_caller"
  })
}

test "only an operator sets limits, and they have to be in range" {
  with_server(() => {
    _ = set_limits("ann", 5, 0)
    expect gateway().put("/allowances/ann", `{"ceiling":9,"refill_per_hour":9}`).status() == 403
    expect gateway().delete("/allowances/ann").status() == 403
    expect set_limits("ann", -1, 0).status() == 400
    expect set_limits("ann", 5, 1_000_000_000_001).status() == 400
  })
}

test "a caller's name may be 256 bytes long, and has no slash" {
  with_server(() => {
    expect set_limits("a".repeat(256), 5, 0).status() == 201
    expect set_limits("a".repeat(257), 5, 0).status() == 404
    expect set_limits("a%2Fb", 5, 0).status() == 400
  })
}
