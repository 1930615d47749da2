// Checks that a caller with no points can't fill 256 MB with open charges, whatever keys they send.
import exec
import tasks
import ../test/support/built { call, send }
import ../test/support/full

const schema = `{"fields":{"free":{"cost":0},"dear":{"cost":1000000}}}`
const query = `{"schema":"api","fields":{"free":{},"dear":{"optional":true}}}`

// Sends Eve's free request, with keys of this length, until it's refused.
fn send_until_refused(key_bytes: Size) {
  _ = tasks.map_index(full.connections, _ => {
    gateway = built.gateway()
    loop {
      key = full.new_key().pad_end(key_bytes, 'k')
      reply =
        send(gateway, "POST", "/allowances/eve/fitted-charges", query, [("idempotency-key", key)])
      if reply.status is 400 | 429 { return }
      if reply.status != 201 { panic("a free charge got {reply.status}") }
    }
  })
}

fn main() {
  server = full.start("256M")
  _ = call(built.operator(), "PUT", "/schemas/api", schema, 201)
  full.set_ceiling("eve", 0)
  full.set_ceiling("ann", 1_000_000)
  for key_bytes in [8_000, 1_000, 256, 255] { send_until_refused(key_bytes) }

  _ = call(built.gateway(), "POST", "/allowances/ann/charges", query, 201)
  if exec.stop(server, :term, 10s) is not :exited(0) { panic("the server didn't stop cleanly") }
}
