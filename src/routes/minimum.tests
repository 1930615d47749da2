// Scenes in which a schema has a minimum charge.
import tasks
import server/scenarios { Reply, kill, start }
import ../samples { counted, customers_query, shop_json, version_query }
import ../scenes {
  available, gateway, operator, quote, save_minimum, settle, submit, submit_fitted, with_points,
}

with scenarios

fn shown() -> Reply { gateway().get("/schemas/shop") }

test "a schema is shown with its minimum, unless that's 0" {
  with_points(1_000, minimum: 10, () => {
    expect shown().int_at("minimum_charge") == 10
    kill()
    start([])
    expect shown().int_at("minimum_charge") == 10

    saved = if each(true, false) {
      save_minimum("0")
    } else {
      operator().put("/schemas/shop", shop_json)
    }

    expect saved.status() == 200 and saved.body == shown().body
    expect not shown().contains("minimum_charge")
    expect quote(customers_query(3)).int_at("cost") == 5
      and quote(version_query).int_at("cost") == 0
  })
}

test "a minimum is a whole number from 0 to 1,000,000" {
  with_points(1_000, minimum: 10, () => {
    before = shown().body
    for minimum in ["-1", "2.5", `"10"`, "null", "1000001"] {
      expect save_minimum(minimum).status() == 400
      expect shown().body == before
    }

    expect save_minimum("1000000").int_at("minimum_charge") == 1_000_000
    expect quote(customers_query(3)).int_at("cost") == 1_000_000
  })
}

test "a small request is charged the minimum on either route, and gets none of it back" {
  with_points(1_000, minimum: 10, () => {
    receipt = submit(customers_query(3))
    expect receipt.status() == 201
    expect receipt.int_at("cost") == 10 and receipt.int_at("available") == 990
    expect settle(receipt, counted("customers", 1)).body
      == `{"quoted_cost":10,"actual_cost":10,"refunded":0,"available":990}`

    fitted = submit_fitted(version_query)
    expect fitted.status() == 201 and fitted.json_at("request") == "null"
    expect fitted.int_at("cost") == 10 and fitted.int_at("available") == 980
  })
}

test "free requests that arrive together each pay the minimum, until it can't be paid" {
  with_points(25, minimum: 10, () => {
    statuses = simulate(only: [], () => tasks.map_index(4, i => {
      if i < 2 { submit(version_query).status() } else { submit_fitted(version_query).status() }
    }))

    expect statuses.sorted() == [201, 201, 429, 429] and available("ann") == 5
  })
}

test "a fitted charge goes by one minimum, even if that changes meanwhile" {
  with_points(50, minimum: 10, () => {
    minimum = each(30, 60)
    replies = simulate(only: [], () => tasks.map_index(2, i => {
      if i == 0 { submit_fitted(customers_query(100)) } else { save_minimum("{minimum}") }
    }))

    if replies[0].status() == 429 {
      expect (minimum, replies[0].int_at("least_cost"), available("ann")) == (60, 60, 50)
    } else {
      expect replies[0].json_at("request") == customers_query(48)
      kept = settle(replies[0], counted("customers", 0)).int_at("actual_cost")
      expect (minimum, kept, available("ann")) is (_, 10, 40) | (30, 30, 20)
    }
  })
}
