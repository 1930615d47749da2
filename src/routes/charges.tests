import tasks
import server/scenarios { kill, set_disk_fault, start, stored_rows, wait }
import ../samples {
  counted, customers_query, page, shop_json, shop_query, tags_query, version_query,
}
import ../scenes {
  available, gateway, open_charge, operator, set_limits, settle, submit, submit_fitted, with_points,
  with_shop,
}

with scenarios

test "a request is charged its quote, down to the last point, and a refused one costs nothing" {
  with_shop(() => {
    expect submit(tags_query(1)).status() == 404
    for caller in ["ann", "bo"] { _ = set_limits(caller, 100, 0) }

    charged = submit(tags_query(59))
    expect charged.status() == 201
    expect charged.int_at("cost") == 60 and charged.int_at("available") == 40

    refused = submit(tags_query(40))
    expect refused.status() == 429
    expect refused.int_at("cost") == 41 and refused.int_at("available") == 40

    expect submit(tags_query(39)).int_at("available") == 0
    expect available("bo") == 100
  })
}

test "requests that arrive together don't spend the same points" {
  with_points(100, () => {
    statuses = simulate(only: [], () => tasks.map_index(4, _ => submit(tags_query(39)).status()))
    expect statuses.sorted() == [201, 201, 429, 429]
    expect available("ann") == 20
  })
}

test "whatever fails, an acknowledged charge is kept, and a retry isn't charged again" {
  with_points(100, () => {
    reply = simulate(() => submit(tags_query(9), key: "first"))
    if reply.end is :status(201) { expect available("ann") == 90 }
    expect submit(tags_query(9), key: "first").status() == 201
    expect available("ann") == 90
  })
}

test "a request may be 64 KiB long, and counts 1 MiB" {
  with_points(100, () => {
    for path in ["/quotes", "/allowances/ann/charges", "/allowances/ann/fitted-charges"] {
      expect gateway().post(path, tags_query(1).pad_end(65_537)).status() == 413
    }

    id = submit(tags_query(1).pad_end(65_536)).text_at("id")
    settlement = "/allowances/ann/charges/{id}/settlement"
    expect gateway().post(settlement, `{"counts":{}}`.pad_end(1_048_577)).status() == 413
    expect gateway().post(settlement, `{"counts":{}}`.pad_end(1_048_576)).status() == 200
  })
}

test "a request that a refund makes affordable as it's being refused is charged once or not at all" {
  with_shop(() => {
    receipt = open_charge()
    statuses = simulate(only: [], () => tasks.map_index(2, i => {
      if i == 0 {
        submit(tags_query(79), key: "first").status()
      } else {
        settle(receipt, counted("tags", 9)).status()
      }
    }))

    expect (statuses[0], statuses[1], available("ann")) is (201, 200, 10) | (429, 200, 90)

    // Either way it's charged just once, and a repeat isn't refused for the points that it spent.
    for _ in 0..2 {
      expect submit(tags_query(79), key: "first").int_at("available") == 10
    }

    expect submit(tags_query(79), key: "first").status() == 201
  })
}

test "a request that becomes affordable before its refusal is explained is charged instead" {
  with_shop(() => {
    // The second one finds the allowance empty, and it's full again once the first has been saved.
    _ = set_limits("ann", 100, 360_000)
    set_disk_fault(:slow(2s))
    statuses = tasks.map_index(2, i => submit(tags_query(99), key: "{i}").status())
    expect statuses == [201, 201] and stored_rows("charges").size == 2
  })
}

test "a settlement that's repeated with its key gets the same reply, even after a restart" {
  with_shop(() => {
    receipt = open_charge()
    first = settle(receipt, counted("tags", 9), key: "first")
    expect first.int_at("refunded") == 50
    kill()
    start([])
    expect settle(receipt, counted("tags", 9), key: "first").body == first.body
    expect available("ann") == 90
  })
}

test "whatever fails, an acknowledged refund is kept, and a retry isn't refunded again" {
  with_shop(() => {
    receipt = open_charge()
    reply = simulate(() => settle(receipt, counted("tags", 49)))
    if reply.end is :status(200) { expect available("ann") == 50 }
    _ = settle(receipt, counted("tags", 49))
    expect available("ann") == 50
  })
}

// Has 2,200 fields, and costs as much as the last of them, which is a page of this many tags.
fn wide_query(tags: Int) -> Text {
  free = List.filled_by(2_199, i => "\"f{i}\":\{\"field\":\"version\"},").join("")
  tags_query(tags).replace(`"fields":{`, `"fields":{` + free)
}

test "a caller with 100,000 unpaid fields waits until a charge is settled or expires" {
  set_time_limit(5m)
  with_shop(() => {
    for caller in ["ann", "bo"] { _ = set_limits(caller, 100_000, 0) }

    // Each of these pays for 200 of its fields.
    receipts = List.filled_by(50, _ => submit(wide_query(199)))
    expect receipts.all(receipt => receipt.status() == 201)
    kill()
    start([])
    refused = submit(tags_query(1))
    expect refused.status() == 429 and refused.text_at("error") == "too_many_open_charges"
    expect available("ann") == 90_000
    expect submit(wide_query(1), caller: "bo").status() == 201

    expect settle(receipts[0], counted("tags", 0)).int_at("refunded") == 199
    statuses = tasks.map_index(3, _ => submit(wide_query(199)).status())
    expect statuses.sorted() == [201, 429, 429]

    wait(605s)
    expect submit(wide_query(199)).status() == 201
  })
}

test "only the fields that a fitted charge keeps count towards the limit, which applies to it too" {
  set_time_limit(5m)
  with_points(0, () => {
    // None can be paid for but `version`, so these leave 50 unpaid fields, and not 100,000.
    names = List.filled_by(2_000, i => "\"f{i}\":\{\"field\":\"name\"}").join(",")
    customers = `"customers":{"page_size":1,"optional":true,"fields":{` + names + "}}"
    for _ in 0..50 {
      receipt = submit_fitted(shop_query(`{"version":{},` + customers + "}"))
      expect receipt.json_at("request") == version_query
    }

    // Each of these keeps its 2,199 free fields.
    wide = wide_query(1).replace(`"page_size":1`, `"page_size":1,"optional":true`)
    for _ in 0..46 { expect submit_fitted(wide).status() == 201 }

    expect submit_fitted(wide).text_at("error") == "too_many_open_charges"
  })
}

test "a caller who pays a point a field can have any number open" {
  set_time_limit(5m)
  with_shop(() => {
    _ = operator()
      .put("/schemas/shop", shop_json.replace(`"version": {"cost": 0}`, `"version": {"cost": 1}`))
    _ = set_limits("ann", 1_000_000, 0)
    for _ in 0..50 { expect submit(wide_query(1)).status() == 201 }
  })
}

test "a minimum charge pays for fields too" {
  set_time_limit(5m)
  with_points(1_000_000, minimum: 200, () => {
    // Each leaves 2,000 unpaid fields. Without the minimum, the 47th would be refused.
    for _ in 0..50 { expect submit(wide_query(1)).status() == 201 }
    expect submit(wide_query(1)).text_at("error") == "too_many_open_charges"
  })
}

test "on either route, a request is checked before its caller is looked up" {
  with_points(1_000, () => {
    path = "/allowances/nobody/{each("charges", "fitted-charges")}"
    too_large = gateway().post(path, customers_query(101))
    expect too_large.status() == 422 and too_large.text_at("error") == "page_too_large"
    unknown = gateway().post(path, page)
    expect unknown.status() == 404 and unknown.text_at("error") == "unknown_caller"
  })
}

test "a small request is charged the minimum on either route, and gets none of it back" {
  with_points(1_000, minimum: 10, () => {
    receipt = submit(customers_query(3))
    expect receipt.status() == 201
    expect receipt.int_at("cost") == 10 and receipt.int_at("available") == 990
    expect settle(receipt, counted("customers", 1)).body
      == `{"quoted_cost":10,"actual_cost":10,"refunded":0,"available":990}`

    fitted = submit_fitted(version_query)
    expect fitted.status() == 201 and fitted.json_at("request") == "null"
    expect fitted.int_at("cost") == 10 and fitted.int_at("available") == 980
  })
}

test "free requests that arrive together each pay the minimum, until it can't be paid" {
  with_points(25, minimum: 10, () => {
    statuses = simulate(only: [], () => tasks.map_index(4, i => {
      if i < 2 { submit(version_query).status() } else { submit_fitted(version_query).status() }
    }))

    expect statuses.sorted() == [201, 201, 429, 429] and available("ann") == 5
  })
}
