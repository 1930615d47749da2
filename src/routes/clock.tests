// Scenes in which the machine's clock steps back or forward.
import server/scenarios { move_clock, wait }
import ../samples { one_customer, page, tags_query }
import ../scenes {
  available, open_charge, set_limits, settle, submit, submit_fitted, with_points, with_shop,
}

with scenarios

test "an empty allowance goes on refilling after a clock that ran ahead is put right" {
  with_shop(() => {
    move_clock(24h * 365)
    _ = set_limits("ann", 100, 3_600)
    expect submit(tags_query(99)).int_at("available") == 0

    move_clock(24h * -365)
    expect submit(tags_query(29)).int_at("retry_after_seconds") == 30
    wait(30s)
    expect submit(tags_query(29)).status() == 201
  })
}

test "a fitted charge also restarts the refill after the clock is put right" {
  with_shop(() => {
    move_clock(24h * 365)
    _ = set_limits("ann", 100, 3_600)
    expect submit_fitted(tags_query(500)).int_at("available") == 0

    move_clock(24h * -365)
    expect submit_fitted(tags_query(500)).int_at("retry_after_seconds") == 2
    wait(30s)
    expect submit_fitted(tags_query(500)).json_at("request") == tags_query(29)
  })
}

test "a clock that's set back keeps the balance that was last saved, but not the refill since" {
  with_shop(() => {
    _ = open_charge(refill_per_hour: 3_600)
    wait(30s)
    expect available("ann") == 70
    move_clock(-1h)
    expect available("ann") == 40
    expect submit(tags_query(39)).int_at("available") == 0
  })
}

test "a clock that steps an hour forward ends an open charge, and forgets its key" {
  with_points(1_000, minimum: 10, () => {
    receipt = submit(page, key: "first")
    expect receipt.int_at("available") == 898
    move_clock(1h)
    expect settle(receipt, one_customer).status() == 404
    again = submit(page, key: "first")
    expect again.status() == 201 and again.int_at("available") == 796
  })
}
