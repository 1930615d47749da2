import tasks
import server/scenarios { kill, start, wait }
import ../samples { circular_query, counted, customers_query, shop_json, shop_query, tags_query }
import ../scenes {
  available, open_charge, operator, save_minimum, set_limits, settle, submit, with_points,
  with_shop,
}

with scenarios

test "the unused part comes back once, to the caller who paid" {
  with_shop(() => {
    receipt = open_charge()
    _ = set_limits("bo", 100, 0)
    expect settle(receipt, counted("tags", 9), caller: "bo").text_at("error") == "no_open_charge"
    expect settle(receipt, counted("tags", 9)).body
      == `{"quoted_cost":60,"actual_cost":10,"refunded":50,"available":90}`
    expect settle(receipt, counted("tags", 9)).status() == 404
    expect available("ann") == 90
  })
}

test "counts over the page size are refused, and can be corrected" {
  with_shop(() => {
    receipt = open_charge()
    expect settle(receipt, counted("tags", 60)).status() == 422
    expect settle(receipt, counted("tags", -1)).status() == 400
    expect available("ann") == 40
    expect settle(receipt, counted("tags", 59)).int_at("refunded") == 0
  })
}

test "a field that's asked for twice is counted under each of its keys" {
  with_points(1_000, () => {
    twice = `{"customers":{"page_size":10},"recent":{"field":"customers","page_size":5}}`
    receipt = submit(shop_query(twice))
    expect receipt.int_at("cost") == 19
    refused = settle(receipt, counted("recent", 6))
    expect refused.status() == 422 and refused.text_at("error") == "over_page_size"
    expect refused.text_at("field") == "recent"
    expect settle(receipt, counted("recent", 2)).body
      == `{"quoted_cost":19,"actual_cost":16,"refunded":3,"available":984}`
  })
}

test "a refund stops at the ceiling, after a refill or after the ceiling is lowered" {
  with_shop(() => {
    receipt = open_charge(refill_per_hour: 3_600)
    wait(55s)
    settled = settle(receipt, counted("tags", 0))
    expect settled.int_at("refunded") == 5 and settled.int_at("available") == 100

    next = open_charge()
    _ = set_limits("ann", 50, 0)
    expect settle(next, counted("tags", 0)).int_at("available") == 50
  })
}

test "a large request is refunded down to the minimum, even after a restart" {
  with_points(1_000, minimum: 10, () => {
    receipt = submit(customers_query(100))
    expect receipt.int_at("cost") == 102
    kill()
    start([])
    expect settle(receipt, counted("customers", 0)).body
      == `{"quoted_cost":102,"actual_cost":10,"refunded":92,"available":990}`
    expect settle(submit(customers_query(100)), counted("customers", 20)).body
      == `{"quoted_cost":102,"actual_cost":22,"refunded":80,"available":968}`
  })
}

test "a charge is settled at the prices that it was quoted" {
  with_shop(() => {
    receipt = open_charge()
    dearer = shop_json.replace(`"Tag": {"cost": 1}`, `"Tag": {"cost": 50}`)
    expect operator().put("/schemas/shop", dearer).status() == 200
    expect submit(tags_query(1)).int_at("cost") == 51
    expect settle(receipt, counted("tags", 9)).int_at("actual_cost") == 10
  })
}

test "a charge is settled at the minimum that it was quoted, even if that has changed or gone" {
  with_points(1_000, minimum: 10, () => {
    (small, large) = (submit(customers_query(3)), submit(customers_query(100)))
    changed = match each("0", "500", "gone") {
      "gone" => operator().delete("/schemas/shop")
      minimum => save_minimum(minimum)
    }

    expect changed.status() is 200 | 204
    expect settle(small, counted("customers", 0)).int_at("actual_cost") == 10
    expect settle(large, counted("customers", 0)).int_at("actual_cost") == 10
    expect available("ann") == 980
  })
}

test "a new allowance isn't refunded what a removed one paid" {
  with_shop(() => {
    receipt = open_charge()
    expect operator().delete("/allowances/ann").status() == 204
    _ = open_charge()
    expect settle(receipt, counted("tags", 0)).status() == 404
  })
}

test "the deepest request can be suggested, stored and settled" {
  with_points(1_000_000, () => {
    deepest = circular_query(15).replace(`"fields":{}`, `"fields":{"credit":{}}`)
    receipt = submit(submit(deepest).json_at("suggestion.request"))
    kill()
    start([])
    expect settle(receipt, counted("customers", 0)).int_at("available") == 999_998
  })
}

test "settlements that arrive together refund once, beside a new charge" {
  with_shop(() => {
    receipt = open_charge()
    statuses = simulate(only: [], () => tasks.map_index(3, i => {
      if i == 0 {
        submit(tags_query(4)).status()
      } else {
        settle(receipt, counted("tags", 49)).status()
      }
    }))

    expect statuses.sorted() == [200, 201, 404]
    expect available("ann") == 45
  })
}

test "a refund, a charge and a lower ceiling that arrive together act as if in some order" {
  with_shop(() => {
    receipt = open_charge()
    replies = simulate(only: [], () => tasks.map_index(3, i => match i {
      0 => settle(receipt, counted("tags", 9))
      1 => submit(tags_query(44))
      else => set_limits("ann", 50, 0)
    }))

    // She has 40 points. The refund is 50, and the new charge of 45 can only come after it.
    outcome = (replies[0].int_at("refunded"), replies[1].status(), available("ann"))
    expect outcome is (50, 201, 45) | (50, 201, 5) | (10, 201, 5) | (50, 429, 50) | (10, 429, 50)
  })
}
