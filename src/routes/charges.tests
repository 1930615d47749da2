import tasks
import server/scenarios { set_disk_fault, stored_rows }
import ../samples { counted, customers_query, page, tags_query, version_query }
import ../scenes {
  available, gateway, set_limits, settle, submit, submit_fitted, with_points, with_shop,
}

with scenarios

test "a request is charged its quote, down to the last point, and a refused one costs nothing" {
  with_shop(() => {
    expect submit(tags_query(1)).status() == 404
    for caller in ["ann", "bo"] { _ = set_limits(caller, 100, 0) }

    charged = submit(tags_query(59))
    expect charged.status() == 201
    expect charged.int_at("cost") == 60 and charged.int_at("available") == 40

    refused = submit(tags_query(40))
    expect refused.status() == 429
    expect refused.int_at("cost") == 41 and refused.int_at("available") == 40

    expect submit(tags_query(39)).int_at("available") == 0
    expect available("bo") == 100
  })
}

test "a small request is charged the minimum on either route, and gets none of it back" {
  with_points(1_000, minimum: 10, () => {
    receipt = submit(customers_query(3))
    expect receipt.status() == 201
    expect receipt.int_at("cost") == 10 and receipt.int_at("available") == 990
    expect settle(receipt, counted("customers", 1)).body
      == `{"quoted_cost":10,"actual_cost":10,"refunded":0,"available":990}`

    fitted = submit_fitted(version_query)
    expect fitted.status() == 201 and fitted.json_at("request") == "null"
    expect fitted.int_at("cost") == 10 and fitted.int_at("available") == 980
  })
}

test "on either route, a request is checked before its caller is looked up" {
  with_points(1_000, () => {
    path = "/allowances/nobody/{each("charges", "fitted-charges")}"
    too_large = gateway().post(path, customers_query(101))
    expect too_large.status() == 422 and too_large.text_at("error") == "page_too_large"
    unknown = gateway().post(path, page)
    expect unknown.status() == 404 and unknown.text_at("error") == "unknown_caller"
  })
}

test "a request may be 64 KiB long, and counts 1 MiB" {
  with_points(100, () => {
    for path in ["/quotes", "/allowances/ann/charges", "/allowances/ann/fitted-charges"] {
      expect gateway().post(path, tags_query(1).pad_end(65_537)).status() == 413
    }

    id = submit(tags_query(1).pad_end(65_536)).text_at("id")
    settlement = "/allowances/ann/charges/{id}/settlement"
    expect gateway().post(settlement, `{"counts":{}}`.pad_end(1_048_577)).status() == 413
    expect gateway().post(settlement, `{"counts":{}}`.pad_end(1_048_576)).status() == 200
  })
}

test "requests that arrive together don't spend the same points" {
  with_points(100, () => {
    statuses = simulate(only: [], () => tasks.map_index(4, _ => submit(tags_query(39)).status()))
    expect statuses.sorted() == [201, 201, 429, 429]
    expect available("ann") == 20
  })
}

test "free requests that arrive together each pay the minimum, until it can't be paid" {
  with_points(25, minimum: 10, () => {
    statuses = simulate(only: [], () => tasks.map_index(4, i => {
      if i < 2 { submit(version_query).status() } else { submit_fitted(version_query).status() }
    }))

    expect statuses.sorted() == [201, 201, 429, 429] and available("ann") == 5
  })
}

test "a request that becomes affordable before its refusal is explained is charged instead" {
  with_shop(() => {
    // The second one finds the allowance empty, and it's full again once the first has been saved.
    _ = set_limits("ann", 100, 360_000)
    set_disk_fault(:slow(2s))
    statuses = tasks.map_index(2, i => submit(tags_query(99), key: "{i}").status())
    expect statuses == [201, 201] and stored_rows("charges").size == 2
  })
}
