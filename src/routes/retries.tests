// Scenes in which a charge, a fitted charge or a settlement is sent again.
import tasks
import server/scenarios { kill, start }
import ../samples { counted, customers_query, export, one_customer, page, shop_query, tags_query }
import ../scenes {
  available, open_charge, operator, settle, submit, submit_fitted, with_points, with_shop,
}

with scenarios

test "a key can't be used again for another request, or on the other route" {
  with_points(1_000, () => {
    expect submit(page, key: "a").int_at("available") == 898
    for reply in [submit(customers_query(50), key: "a"), submit_fitted(page, key: "a")] {
      expect reply.status() == 409 and reply.text_at("error") == "key_reused"
    }

    expect available("ann") == 898
  })
}

test "a key belongs to whoever sent it" {
  with_points(1_000, () => {
    gateways = submit(page, key: "a")
    operators = operator().with_header("idempotency-key", "a").post("/allowances/ann/charges", page)
    expect gateways.status() == 201 and gateways.int_at("available") == 898
    expect operators.status() == 201 and operators.int_at("available") == 796
    expect operators.text_at("id") != gateways.text_at("id")
    expect submit(page, key: "a").body == gateways.body and available("ann") == 796
  })
}

test "a charge that's repeated after it was settled gets its first receipt" {
  with_points(1_000, () => {
    receipt = submit(page, key: "a")
    expect settle(receipt, one_customer).status() == 200
    again = submit(page, key: "a")
    expect again.body == receipt.body and again.int_at("available") == 898
    expect available("ann") == 997
  })
}

test "a request that a refund makes affordable as it's being refused is charged once or not at all" {
  with_shop(() => {
    receipt = open_charge()
    statuses = simulate(only: [], () => tasks.map_index(2, i => {
      if i == 0 {
        submit(tags_query(79), key: "first").status()
      } else {
        settle(receipt, counted("tags", 9)).status()
      }
    }))

    expect (statuses[0], statuses[1], available("ann")) is (201, 200, 10) | (429, 200, 90)

    // Either way it's charged just once, and a repeat isn't refused for the points that it spent.
    for _ in 0..2 {
      expect submit(tags_query(79), key: "first").int_at("available") == 10
    }

    expect submit(tags_query(79), key: "first").status() == 201
  })
}

test "whatever fails, an acknowledged charge is kept, and a retry isn't charged again" {
  with_points(100, () => {
    reply = simulate(() => submit(tags_query(9), key: "first"))
    if reply.end is :status(201) { expect available("ann") == 90 }
    expect submit(tags_query(9), key: "first").status() == 201
    expect available("ann") == 90
  })
}

test "a refused fitted charge can be sent again with its key, and is then fitted afresh" {
  with_points(110, () => {
    earlier = submit(page)
    expect earlier.int_at("available") == 8
    query = shop_query(
      `{"customers":{"page_size":100,"min_page_size":10,"fields":{"orders":{"page_size":5}}}}`
    )
    refused = submit_fitted(query, key: "f")
    expect refused.status() == 429
    expect refused.int_at("cost") == 802 and refused.int_at("least_cost") == 42

    expect settle(earlier, one_customer).int_at("available") == 107
    receipt = submit_fitted(query, key: "f")
    expect receipt.status() == 201 and receipt.json_at("request") == query.replace("100", "13")
    expect receipt.int_at("cost") == 106 and receipt.int_at("available") == 1
    expect submit_fitted(query, key: "f").body == receipt.body
  })
}

test "twins with one key get the same receipt, and not a refusal for the points that it spent" {
  with_points(1_000, () => {
    replies =
      simulate(only: [], () => tasks.map_index(3, _ => submit_fitted(export(), key: "first")))
    expect replies.all(reply => reply.status() == 201 and reply.body == replies[0].body)
    expect available("ann") == 66
  })
}

test "whatever fails, an acknowledged fitted charge is kept, and a retry isn't charged again" {
  with_points(1_000, () => {
    reply = simulate(() => submit_fitted(export(), key: "first"))
    if reply.end is :status(201) { expect available("ann") == 66 }
    expect submit_fitted(export(), key: "first").json_at("request") == export(4, 10, 20)
    expect available("ann") == 66
  })
}

test "a refused settlement can be corrected under its key, and only that key repeats it" {
  with_points(1_000, () => {
    receipt = submit(page)
    refused = settle(receipt, counted("customers", 101), key: "s")
    expect refused.status() == 422 and refused.text_at("error") == "over_page_size"
    for _ in 0..2 {
      settled = settle(receipt, one_customer, key: "s")
      expect settled.status() == 200
      expect settled.body == `{"quoted_cost":102,"actual_cost":3,"refunded":99,"available":997}`
    }

    other = settle(receipt, one_customer, key: "t")
    expect other.status() == 404 and other.text_at("error") == "no_open_charge"
  })
}

test "a settlement that's repeated with its key gets the same reply, even after a restart" {
  with_shop(() => {
    receipt = open_charge()
    first = settle(receipt, counted("tags", 9), key: "first")
    expect first.int_at("refunded") == 50
    kill()
    start([])
    expect settle(receipt, counted("tags", 9), key: "first").body == first.body
    expect available("ann") == 90
  })
}

test "whatever fails, an acknowledged refund is kept, and a retry isn't refunded again" {
  with_shop(() => {
    receipt = open_charge()
    reply = simulate(() => settle(receipt, counted("tags", 49)))
    if reply.end is :status(200) { expect available("ann") == 50 }
    _ = settle(receipt, counted("tags", 49))
    expect available("ann") == 50
  })
}
