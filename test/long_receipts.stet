// Checks that a fitted charge with a long receipt is safe to repeat, all the while that the memory
// fills. The store doesn't keep such a receipt once memory is half full.
import json
import web
import ./support/api
import ./support/built { expect_status, members }
import ./support/full

const schema = `{"fields":{"free":{"cost":0},"paid":{"cost":10}}}`
const minimum_schema = `{"fields":{"free":{"cost":0},"paid":{"cost":1000000}},"minimum_charge":1}`

data LongCharge { caller: Text, query: Text, key: Text }

// The caller can't pay for the optional field, so the receipt has all the rest.
fn LongCharge.new(caller: Str, schema_name: Str) -> LongCharge {
  fields = `"paid":{"optional":true},` + members(200, `{"field":"free"}`)
  query: Text = "\{\"schema\":\"{schema_name}\",\"fields\":\{{fields}}}"
  LongCharge { caller, query, key: api.new_key() }
}

fn LongCharge.send(self) -> web.Response {
  api.submit_fitted(built.gateway(), @caller, @query, @key)
}

fn check_open_receipt() {
  charge = LongCharge("fay", "api")
  first = charge.send()
  if first.status == 507 { return }
  again = charge.send()
  if (first.status, again.status) != (201, 201) or again.body != first.body {
    panic("a repeat got {again.status}, and not the first receipt")
  }
}

// Gus's schema has a minimum, so a second charge would show in his balance. Returns whether the
// receipt had been forgotten.
fn check_settled_receipt() -> Bool {
  charge = LongCharge("gus", "minimum")
  first = charge.send()
  if first.status == 507 { return false }
  expect_status(200, api.settle(built.gateway(), "gus", api.id_of(first), `{"counts":{}}`))

  again = charge.send()
  api.expect_available("gus", json.parse(first.body).at("available").int())
  if again.status == 201 and again.body == first.body { return false }
  if again.status != 409 or json.parse(again.body).at("error").text() != "already_done" {
    panic("a repeat got {again.status}, and neither the first receipt nor already_done")
  }

  true
}

// Takes about 1.4 MB more, or returns false if the memory is full.
fn take_more_memory() -> Bool {
  (gateway, query) = (built.gateway(), full.pages(1_300).query)
  for _ in 0..10 {
    if full.charge_unless_full(gateway, "max", query) is none { return false }
  }

  true
}

fn main() {
  server = built.start_with_memory("256M")
  api.save_schema("api", schema)
  api.save_schema("minimum", minimum_schema)
  api.save_schema("shop", full.shop)
  api.set_ceiling("fay", 9)
  api.set_ceiling("gus", 10_000)
  api.set_ceiling("max", 1_000_000_000)

  if check_settled_receipt() { panic("a receipt was forgotten with memory free") }
  var forgotten = 0
  while take_more_memory() {
    check_open_receipt()
    if check_settled_receipt() { forgotten += 1 }
  }

  if forgotten == 0 {
    panic("no settled receipt was repeated with memory half full")
  }

  built.stop(server)
}
