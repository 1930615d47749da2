// Runs the built server with little memory, and tries to fill it with open charges.
import json
import web
import ./support/api
import ./support/built { expect_status, members }

const schema = `{"fields":{"free":{"cost":0},"paid":{"cost":10}}}`
const minimum_schema = `{"fields":{"free":{"cost":0},"paid":{"cost":1000000}},"minimum_charge":1}`
const small_query = `{"schema":"api","fields":{"paid":{}}}`
const wide_fields = 2_600

// Its plan takes about 230 KB.
fn wide_query(field: Str) -> Text {
  `{"schema":"api","fields":{` + members(wide_fields, "\{\"field\":\"{field}\"}") + "}}"
}

// Fay can't pay for the optional field, so her receipt has the rest. That's too long for the store
// to keep once memory is half full.
fn check_repeated_receipt(gateway: web.Client, key: Str) {
  free = members(200, `{"field":"free"}`)
  query: Text = `{"schema":"api","fields":{"paid":{"optional":true},` + free + "}}"
  first = api.submit_fitted(gateway, "fay", query, key)
  if first.status == 507 { return }
  again = api.submit_fitted(gateway, "fay", query, key)
  if (first.status, again.status) != (201, 201) or again.body != first.body {
    panic("a repeat got {again.status}, and not the first receipt")
  }
}

// Gus's receipt is as long as Fay's, but he settles it first. His schema has a minimum, so a second
// charge would show in his balance. Returns whether the receipt had been forgotten.
fn check_settled_receipt(gateway: web.Client, key: Str) -> Bool {
  free = members(200, `{"field":"free"}`)
  query: Text = `{"schema":"minimum","fields":{"paid":{"optional":true},` + free + "}}"
  first = api.submit_fitted(gateway, "gus", query, key)
  if first.status == 507 { return false }
  receipt = json.parse(first.body)
  id = receipt.at("id").text()
  expect_status(200, api.settle(gateway, "gus", id, `{"counts":{}}`))

  again = api.submit_fitted(gateway, "gus", query, key)
  api.expect_available("gus", receipt.at("available").int())
  if again.status == 201 and again.body == first.body { return false }
  if again.status != 409 or json.parse(again.body).at("error").text() != "already_done" {
    panic("a repeat got {again.status}, and neither the first receipt nor already_done")
  }

  true
}

fn main() {
  server = built.start_with_memory("256M")
  gateway = built.gateway()
  api.save_schema("api", schema)
  api.set_ceiling("ann", 100)
  api.set_ceiling("eve", 0)

  // A caller with no points at all doesn't crowd out one who pays.
  free_query = wide_query("free")
  for sent in 0..1_500 {
    status = if sent * wide_fields < 100_000 { 201 } else { 429 }
    expect_status(status, api.submit(gateway, "eve", free_query))
  }

  id = api.id_of(api.submit(gateway, "ann", small_query))

  // One who pays for every field can fill it. A charge is then refused, and takes nothing.
  api.set_ceiling("max", 100_000_000)
  api.set_ceiling("fay", 9)
  api.save_schema("minimum", minimum_schema)
  api.set_ceiling("gus", 10_000)
  if check_settled_receipt(gateway, "settled") { panic("a receipt was forgotten with memory free") }

  paid_query = wide_query("paid")
  var accepted = 0, forgotten = 0
  loop {
    status = api.submit(gateway, "max", paid_query).status
    if status == 507 { break }
    if status != 201 { panic("expected 201 or 507, and got {status}") }
    accepted += 1
    if accepted % 10 == 0 { check_repeated_receipt(gateway, "key-{accepted}") }
    if accepted % 10 == 5 and check_settled_receipt(gateway, "settled-{accepted}") {
      forgotten += 1
    }
  }

  if forgotten == 0 {
    panic("no settled receipt was repeated with memory half full")
  }

  api.expect_available("max", 100_000_000 - accepted * wide_fields * 10)

  // Settling frees memory, so it has to work even now.
  expect_status(200, api.settle(gateway, "ann", id, `{"counts":{}}`))

  built.stop(server)
}
