// Checks that no refund is lost when small charges fill the memory, and are all settled with keys.
// slow/many_settlements.stet does the same at full size.
import ./support/api
import ./support/built { expect_status }
import ./support/full { charge_until_full, expect_refund, page, pages, settle_all, shop }

// Bob has 20 open charges when Ann's fill the memory, and hers are settled first. To save time, Max
// can take up some of it beforehand, with wide charges of about 140 KB each.
pub fn check_refunds(memory: Str, wide_charges: Size) {
  var server = built.start_with_memory(memory)
  gateway = built.gateway()
  api.save_schema("shop", shop)
  api.set_ceiling("bob", 10_000)
  for caller in ["ann", "max"] { api.set_ceiling(caller, 1_000_000_000) }

  bobs = List.filled_by(20, _ => api.id_of(api.submit(gateway, "bob", page.query, api.new_key())))
  api.expect_available("bob", 7_960)
  wide = pages(1_300)
  for _ in 0..wide_charges { expect_status(201, api.submit(gateway, "max", wide.query)) }

  anns = charge_until_full("ann", page)
  Log.line("{anns.size} small charges filled the memory")
  settle_all("ann", anns, page, has_keys: true)
  api.expect_available("ann", 1_000_000_000 - 10 * anns.size)
  for id in bobs {
    key = api.new_key()
    first = api.settle(gateway, "bob", id, page.counts, key)
    expect_refund(first, page)
    again = api.settle(gateway, "bob", id, page.counts, key)
    if again.status != 404 and again.body != first.body { panic("a repeat got {again.status}") }
  }

  api.expect_available("bob", 9_800)
  built.kill(server)
  server = built.start_with_memory(memory)
  api.expect_available("bob", 9_800)
  built.stop(server)
}

fn main() { check_refunds("64M", wide_charges: 270) }
