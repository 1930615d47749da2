// Runs the built server with little memory, and tries to fill it with open charges.
import exec
import ./support/built { call, members }

const schema = `{"fields":{"free":{"cost":0},"paid":{"cost":10}}}`
const small_query = `{"schema":"api","fields":{"paid":{}}}`
const wide_fields = 2_600

// Its plan takes about 230 KB.
fn wide_query(field: Str) -> Text {
  `{"schema":"api","fields":{` + members(wide_fields, "\{\"field\":\"{field}\"}") + "}}"
}

fn main() {
  server = built.start([exec.Variable { name: "STET_MEMORY", value: "256M" }])
  (operator, gateway) = (built.operator(), built.gateway())
  _ = call(operator, "PUT", "/schemas/api", schema, 201)
  _ = call(operator, "PUT", "/allowances/ann", `{"ceiling":100,"refill_per_hour":0}`, 201)
  _ = call(operator, "PUT", "/allowances/eve", `{"ceiling":0,"refill_per_hour":0}`, 201)

  // A caller with no points at all doesn't crowd out one who pays.
  free_query = wide_query("free")
  for sent in 0..1_500 {
    status = if sent * wide_fields < 100_000 { 201 } else { 429 }
    _ = call(gateway, "POST", "/allowances/eve/charges", free_query, status)
  }

  _ = call(gateway, "POST", "/allowances/ann/charges", small_query, 201)

  if exec.stop(server, :term, 10s) is not :exited(0) { panic("the server didn't stop cleanly") }
}
