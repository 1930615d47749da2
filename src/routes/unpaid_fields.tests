// Scenes about the limit on a caller's unpaid fields.
import tasks
import server/scenarios { kill, start, wait }
import ../samples { counted, shop_json, shop_query, tags_query, version_query }
import ../scenes {
  available, operator, set_limits, settle, submit, submit_fitted, with_points, with_shop,
}

with scenarios

// Has 2,200 fields, and costs as much as the last of them, which is a page of this many tags.
fn wide_query(tags: Int) -> Text {
  free = List.filled_by(2_199, i => "\"f{i}\":\{\"field\":\"version\"},").join("")
  tags_query(tags).replace(`"fields":{`, `"fields":{` + free)
}

test "a caller with 100,000 unpaid fields waits until a charge is settled or expires" {
  set_time_limit(5m)
  with_shop(() => {
    for caller in ["ann", "bo"] { _ = set_limits(caller, 100_000, 0) }

    // Each of these pays for 200 of its fields.
    receipts = List.filled_by(50, _ => submit(wide_query(199)))
    expect receipts.all(receipt => receipt.status() == 201)
    kill()
    start([])
    refused = submit(tags_query(1))
    expect refused.status() == 429 and refused.text_at("error") == "too_many_open_charges"
    expect available("ann") == 90_000
    expect submit(wide_query(1), caller: "bo").status() == 201

    expect settle(receipts[0], counted("tags", 0)).int_at("refunded") == 199
    statuses = tasks.map_index(3, _ => submit(wide_query(199)).status())
    expect statuses.sorted() == [201, 429, 429]

    wait(605s)
    expect submit(wide_query(199)).status() == 201
  })
}

test "only the fields that a fitted charge keeps count towards the limit, which applies to it too" {
  set_time_limit(5m)
  with_points(0, () => {
    // None can be paid for but `version`, so these leave 50 unpaid fields, and not 100,000.
    names = List.filled_by(2_000, i => "\"f{i}\":\{\"field\":\"name\"}").join(",")
    customers = `"customers":{"page_size":1,"optional":true,"fields":{` + names + "}}"
    for _ in 0..50 {
      receipt = submit_fitted(shop_query(`{"version":{},` + customers + "}"))
      expect receipt.json_at("request") == version_query
    }

    // Each of these keeps its 2,199 free fields.
    wide = wide_query(1).replace(`"page_size":1`, `"page_size":1,"optional":true`)
    for _ in 0..46 { expect submit_fitted(wide).status() == 201 }

    expect submit_fitted(wide).text_at("error") == "too_many_open_charges"
  })
}

test "a caller who pays a point a field can have any number open" {
  set_time_limit(5m)
  with_shop(() => {
    _ = operator()
      .put("/schemas/shop", shop_json.replace(`"version": {"cost": 0}`, `"version": {"cost": 1}`))
    _ = set_limits("ann", 1_000_000, 0)
    for _ in 0..50 { expect submit(wide_query(1)).status() == 201 }
  })
}

test "a minimum charge pays for fields too" {
  set_time_limit(5m)
  with_points(1_000_000, minimum: 200, () => {
    // Each leaves 2,000 unpaid fields. Without the minimum, the 47th would be refused.
    for _ in 0..50 { expect submit(wide_query(1)).status() == 201 }
    expect submit(wide_query(1)).text_at("error") == "too_many_open_charges"
  })
}
