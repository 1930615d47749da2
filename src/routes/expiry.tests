import server/scenarios { stored_rows, wait }
import ../samples { counted, tags_query }
import ../scenes { available, open_charge, settle, submit, with_shop }

with scenarios

test "a charge that isn't settled in ten minutes stands in full, and is forgotten" {
  with_shop(() => {
    (early, late) = (open_charge(), submit(tags_query(19)))
    wait(599s)
    expect settle(early, counted("tags", 49)).int_at("refunded") == 10
    expect stored_rows("charges").size == 1
    wait(5s)
    expect settle(late, counted("tags", 0)).status() == 404
    expect available("ann") == 30
    expect stored_rows("charges").is_empty()
  })
}
