import tasks
import server/scenarios { kill, set_disk_fault, start, wait }
import ../samples { counted, customers_query, export, shop_json, shop_query, tags_query }
import ../scenes {
  available, operator, save_minimum, set_limits, settle, submit, submit_fitted, with_points,
  with_shop,
}

with scenarios

test "an affordable request is fitted whole" {
  with_points(23_302, () => {
    receipt = submit_fitted(export())
    expect receipt.status() == 201 and receipt.json_at("request") == "null"
    expect receipt.int_at("cost") == 23_302 and receipt.int_at("available") == 0
    expect receipt.text_at("expires_at").starts_with("2027-03-01T09:10")
  })
}

test "a fitted charge is for the version in its receipt, which is repeated and settled" {
  with_points(1_000, () => {
    receipt = submit_fitted(export(), key: "first")
    expect receipt.status() == 201 and receipt.json_at("request") == export(4, 10, 20)
    expect receipt.int_at("cost") == 934 and receipt.int_at("available") == 66

    kill()
    start([])
    expect submit_fitted(export(), key: "first").body == receipt.body and available("ann") == 66

    expect settle(receipt, counted("customers", 5)).text_at("error") == "over_page_size"
    orders = `"orders":{"count":15,"fields":{"items":{"count":100}}}`
    expect settle(receipt, `{"customers":{"count":2,"fields":{` + orders + "}}}").body
      == `{"quoted_cost":934,"actual_cost":153,"refunded":781,"available":847}`

    rated =
      `{"customers":{"page_size":100,"min_page_size":20,"fields":{"rating":{"optional":true}}}}`
    pruned = submit_fitted(shop_query(rated))
    expect pruned.int_at("cost") == 102
    counts = `{"customers":{"count":1,"fields":{"rating":{"count":1}}}}`
    expect settle(pruned, counts).text_at("error") == "not_requested"

    expect operator().delete("/schemas/shop").status() == 204
    expect submit_fitted(export(), key: "first").body == receipt.body
  })
}

test "a fitted refusal says how long to wait for the cheapest version" {
  with_points(1_000, () => {
    _ = set_limits("ann", 1_000, 3_600)
    expect submit_fitted(export()).int_at("cost") == 934
    refused = submit_fitted(export())
    expect refused.status() == 429 and refused.text_at("error") == "over_allowance"
    expect refused.int_at("cost") == 23_302 and refused.int_at("available") == 66
    expect refused.int_at("least_cost") == 235 and refused.json_at("suggestion") == "null"
    expect refused.int_at("retry_after_seconds") == 169 and refused.header("retry-after") == "169"
    expect submit(export()).body == refused.body.replace(":169", ":null")

    wait(168s)
    expect submit_fitted(export()).status() == 429
    wait(1s)
    expect submit_fitted(export()).int_at("cost") == 235

    _ = set_limits("ann", 200, 3_600)
    for reply in [submit_fitted(export()), submit(export())] {
      expect reply.json_at("retry_after_seconds") == "null" and not reply.contains("retry-after")
    }
  })
}

test "fitted charges that arrive together use every point, and none twice" {
  set_time_limit(5m)
  with_points(1_000, () => {
    query = shop_query(`{"customers":{"page_size":100,"min_page_size":10}}`)
    replies = simulate(only: [], () => tasks.map_index(20, _ => submit_fitted(query)))
    outcomes = replies.map(reply => if reply.status() == 201 {
      "{reply.int_at("cost")} {reply.json_at("request")}"
    } else {
      "{reply.status()} {reply.text_at("error")}"
    })

    expect outcomes.count(outcome => outcome == "102 null") == 9
    expect outcomes.has("82 " + query.replace("100", "80"))
    expect outcomes.count(outcome => outcome == "429 over_allowance") == 10
    expect available("ann") == 0
  })
}

test "a fitted charge whose points are taken first is fitted to what's left" {
  with_points(1_000, () => {
    replies = simulate(only: [], () => tasks.map_index(2, i => {
      if i == 0 { submit_fitted(export()) } else { submit(export(1, 10, 20)) }
    }))

    expect (replies[0].int_at("cost"), replies[1].status(), available("ann")) is (934, 429, 66)
      | (701, 201, 64)
  })
}

test "a fitted charge goes by one set of prices, even if they change meanwhile" {
  with_points(1_000, () => {
    cheaper = shop_json.replace(`"Item": {"cost": 1}`, `"Item": {"cost": 0}`)
    replies = simulate(only: [], () => tasks.map_index(2, i => {
      if i == 0 { submit_fitted(export()) } else { operator().put("/schemas/shop", cheaper) }
    }))

    receipt = replies[0]
    expect (receipt.int_at("request.fields.customers.page_size"), receipt.int_at("cost")) is (
      4,
      934,
    ) | (30, 992)
  })
}

test "a fitted charge goes by one minimum, even if that changes meanwhile" {
  with_points(50, minimum: 10, () => {
    minimum = each(30, 60)
    replies = simulate(only: [], () => tasks.map_index(2, i => {
      if i == 0 { submit_fitted(customers_query(100)) } else { save_minimum("{minimum}") }
    }))

    if replies[0].status() == 429 {
      expect (minimum, replies[0].int_at("least_cost"), available("ann")) == (60, 60, 50)
    } else {
      expect replies[0].json_at("request") == customers_query(48)
      kept = settle(replies[0], counted("customers", 0)).int_at("actual_cost")
      expect (minimum, kept, available("ann")) is (_, 10, 40) | (30, 30, 20)
    }
  })
}

test "a busy caller's other charges can't keep overtaking a fitted one" {
  with_shop(() => {
    // The fitted charge takes every point, so any other charge spoils its fit. Those would go on
    // until they had spent 600.
    _ = set_limits("ann", 1_000, 0)
    set_disk_fault(:slow(10ms))
    _ = tasks.map_index(4, i => {
      wait(if i == 0 { 100ms } else { 7ms * i })
      if i == 0 {
        expect submit_fitted(tags_query(1_000)).int_at("cost") > 900
        return
      }

      for _ in 0..100 {
        reply = if i == 1 { submit_fitted(tags_query(1)) } else { submit(tags_query(1)) }
        if reply.status() == 429 { break }
      }
    })

    expect available("ann") == 0
  })
}

test "a fitted charge that's still waiting after 30 seconds is refused, and takes nothing" {
  with_points(1_000, () => {
    set_disk_fault(:slow(12s))
    statuses = tasks.map_index(8, i => {
      wait(5s * i)
      if i == 1 {
        submit_fitted(tags_query(1_000)).status()
      } else {
        submit(tags_query(1)).status()
      }
    })

    expect statuses[1] == 503 and available("ann") == 1_000 - 7 * 2
  })
}
