// Checks what happens when one caller tries to fill the memory with charges that have many fields.
import ./support/api
import ./support/built { expect_status, members }
import ./support/full { charge_unless_full }

const schema = `{"fields":{"free":{"cost":0},"paid":{"cost":10}}}`
const small_query = `{"schema":"api","fields":{"paid":{}}}`
const wide_fields = 2_600

// Its plan takes about 230 KB.
fn wide_query(field: Str) -> Text {
  `{"schema":"api","fields":{` + members(wide_fields, "\{\"field\":\"{field}\"}") + "}}"
}

fn check_free_fields_are_limited() {
  api.set_ceiling("eve", 0)
  (gateway, query) = (built.gateway(), wide_query("free"))
  for sent in 0..1_500 {
    status = if sent * wide_fields < 100_000 { 201 } else { 429 }
    expect_status(status, api.submit(gateway, "eve", query))
  }
}

// Max pays for every field, so only a full memory stops him. The charge that it refuses takes
// nothing.
fn check_paid_fields_fill_memory() {
  api.set_ceiling("max", 100_000_000)
  (gateway, query) = (built.gateway(), wide_query("paid"))
  var accepted = 0
  while charge_unless_full(gateway, "max", query) is not none { accepted += 1 }

  api.expect_available("max", 100_000_000 - accepted * wide_fields * 10)
}

fn main() {
  server = built.start_with_memory("256M")
  api.save_schema("api", schema)
  api.set_ceiling("ann", 100)

  // A caller with no points at all doesn't crowd out one who pays.
  check_free_fields_are_limited()
  id = api.id_of(api.submit(built.gateway(), "ann", small_query))

  // Settling frees memory, so it has to work even once that's full.
  check_paid_fields_fill_memory()
  expect_status(200, api.settle(built.gateway(), "ann", id, `{"counts":{}}`))

  built.stop(server)
}
