// Scenes in which the memory is full.
import runtime
import tasks
import server/scenarios { kill, start }
import ../samples { one_customer, page }
import ../scenes { available, gateway, settle, submit, with_points }

with scenarios

test "a full memory refuses a charge, but refunds a settlement that has a key, and only once" {
  with_points(1_000, minimum: 10, () => {
    receipt = submit(page)
    runtime.simulate_memory_shortage(true)
    expect gateway().post("/allowances/ann/{each("charges", "fitted-charges")}", page).body
      == `{"error":"memory","message":"there's no room to save it"}`
    expect settle(receipt, one_customer, key: "first").body
      == `{"quoted_cost":102,"actual_cost":10,"refunded":92,"available":990}`
    expect settle(receipt, one_customer, key: "first").text_at("error") == "no_open_charge"

    runtime.simulate_memory_shortage(false)
    kill()
    start([])
    expect settle(receipt, one_customer, key: "first").status() == 404
    expect available("ann") == 990
  })
}

test "a full memory still repeats the replies that it had remembered" {
  with_points(1_000, minimum: 10, () => {
    receipt = submit(page, key: "charge")
    settled = settle(receipt, one_customer, key: "settle")
    runtime.simulate_memory_shortage(true)
    expect submit(page, key: "charge").body == receipt.body
    expect settle(receipt, one_customer, key: "settle").body == settled.body
    expect available("ann") == 990
  })
}

test "settlements that arrive together in a full memory refund once" {
  with_points(1_000, minimum: 10, () => {
    receipt = submit(page)
    expect submit(page).status() == 201  // so that the ceiling wouldn't hide a second refund
    runtime.simulate_memory_shortage(true)
    statuses = simulate(only: [], () => tasks.map_index(3, i => {
      settle(receipt, one_customer, key: if i == 0 { "other" } else { "twin" }).status()
    }))

    runtime.simulate_memory_shortage(false)
    expect statuses.sorted() == [200, 404, 404]
    expect available("ann") == 888
  })
}

test "whatever fails in a full memory, an acknowledged refund is kept, and isn't given again" {
  with_points(1_000, minimum: 10, () => {
    receipt = submit(page)
    expect submit(page).status() == 201
    runtime.simulate_memory_shortage(true)
    reply = simulate(() => settle(receipt, one_customer, key: "first"))
    if reply.end is :status(200) { expect available("ann") == 888 }
    _ = settle(receipt, one_customer, key: "first")
    runtime.simulate_memory_shortage(false)
    expect available("ann") == 888
  })
}
