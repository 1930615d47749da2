// Runs the built server with little memory, and tries to fill it with open charges.
import exec
import json
import web
import ./support/built { call, members, send }

const schema = `{"fields":{"free":{"cost":0},"paid":{"cost":10}}}`
const minimum_schema = `{"fields":{"free":{"cost":0},"paid":{"cost":1000000}},"minimum_charge":1}`
const small_query = `{"schema":"api","fields":{"paid":{}}}`
const wide_fields = 2_600

// Its plan takes about 230 KB.
fn wide_query(field: Str) -> Text {
  `{"schema":"api","fields":{` + members(wide_fields, "\{\"field\":\"{field}\"}") + "}}"
}

// Fay can't pay for the optional field, so her receipt has the rest. That's too long for the store
// to keep once memory is half full.
fn check_repeated_receipt(gateway: web.Client, key: Str) {
  free = members(200, `{"field":"free"}`)
  query: Text = `{"schema":"api","fields":{"paid":{"optional":true},` + free + "}}"
  first = send(gateway, "POST", "/allowances/fay/fitted-charges", query, [("idempotency-key", key)])
  if first.status == 507 { return }
  again = send(gateway, "POST", "/allowances/fay/fitted-charges", query, [("idempotency-key", key)])
  if (first.status, again.status) != (201, 201) or again.body != first.body {
    panic("a repeat got {again.status}, and not the first receipt")
  }
}

// Gus's receipt is as long as Fay's, but he settles it first. His schema has a minimum, so a second
// charge would show in his balance. Returns whether the receipt had been forgotten.
fn check_settled_receipt(gateway: web.Client, key: Str) -> Bool {
  free = members(200, `{"field":"free"}`)
  query: Text = `{"schema":"minimum","fields":{"paid":{"optional":true},` + free + "}}"
  first = send(gateway, "POST", "/allowances/gus/fitted-charges", query, [("idempotency-key", key)])
  if first.status == 507 { return false }
  receipt = json.parse(first.body)
  id = receipt.at("id").text()
  _ = call(gateway, "POST", "/allowances/gus/charges/{id}/settlement", `{"counts":{}}`, 200)

  again = send(gateway, "POST", "/allowances/gus/fitted-charges", query, [("idempotency-key", key)])
  left = json.parse(call(gateway, "GET", "/allowances/gus", "", 200)).at("available").int()
  if left != receipt.at("available").int() { panic("a refund or a repeat changed the balance") }
  if again.status == 201 and again.body == first.body { return false }
  if again.status != 409 or json.parse(again.body).at("error").text() != "already_done" {
    panic("a repeat got {again.status}, and neither the first receipt nor already_done")
  }

  true
}

fn main() {
  server = built.start([exec.Variable { name: "STET_MEMORY", value: "256M" }])
  (operator, gateway) = (built.operator(), built.gateway())
  _ = call(operator, "PUT", "/schemas/api", schema, 201)
  _ = call(operator, "PUT", "/allowances/ann", `{"ceiling":100,"refill_per_hour":0}`, 201)
  _ = call(operator, "PUT", "/allowances/eve", `{"ceiling":0,"refill_per_hour":0}`, 201)

  // A caller with no points at all doesn't crowd out one who pays.
  free_query = wide_query("free")
  for sent in 0..1_500 {
    status = if sent * wide_fields < 100_000 { 201 } else { 429 }
    _ = call(gateway, "POST", "/allowances/eve/charges", free_query, status)
  }

  receipt = json.parse(call(gateway, "POST", "/allowances/ann/charges", small_query, 201))

  // One who pays for every field can fill it. A charge is then refused, and takes nothing.
  _ = call(operator, "PUT", "/allowances/max", `{"ceiling":100000000,"refill_per_hour":0}`, 201)
  _ = call(operator, "PUT", "/allowances/fay", `{"ceiling":9,"refill_per_hour":0}`, 201)
  _ = call(operator, "PUT", "/schemas/minimum", minimum_schema, 201)
  _ = call(operator, "PUT", "/allowances/gus", `{"ceiling":10000,"refill_per_hour":0}`, 201)
  if check_settled_receipt(gateway, "settled") { panic("a receipt was forgotten with memory free") }

  paid_query = wide_query("paid")
  var accepted = 0, forgotten = 0
  loop {
    status = send(gateway, "POST", "/allowances/max/charges", paid_query).status
    if status == 507 { break }
    if status != 201 { panic("expected 201 or 507, and got {status}") }
    accepted += 1
    if accepted % 10 == 0 { check_repeated_receipt(gateway, "key-{accepted}") }
    if accepted % 10 == 5 and check_settled_receipt(gateway, "settled-{accepted}") {
      forgotten += 1
    }
  }

  if forgotten == 0 {
    panic("no settled receipt was repeated with memory half full")
  }

  left = json.parse(call(gateway, "GET", "/allowances/max", "", 200)).at("available").int()
  if left != 100_000_000 - accepted * wide_fields * 10 { panic("a refused charge took points") }

  // Settling frees memory, so it has to work even now.
  id = receipt.at("id").text()
  _ = call(gateway, "POST", "/allowances/ann/charges/{id}/settlement", `{"counts":{}}`, 200)

  if exec.stop(server, :term, 10s) is not :exited(0) { panic("the server didn't stop cleanly") }
}
