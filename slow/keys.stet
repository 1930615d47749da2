// Checks that a caller with no points can't fill 256 MB with open charges, whatever keys they send.
import tasks
import ../test/support/api
import ../test/support/built { expect_status }
import ../test/support/full

const schema = `{"fields":{"free":{"cost":0},"dear":{"cost":1000000}}}`
const query = `{"schema":"api","fields":{"free":{},"dear":{"optional":true}}}`

// Sends Eve's free request, with keys of this length, until it's refused.
fn send_until_refused(key_bytes: Size) {
  _ = tasks.map_index(full.connections, _ => {
    gateway = built.gateway()
    loop {
      key = api.new_key().pad_end(key_bytes, 'k')
      reply = api.submit_fitted(gateway, "eve", query, key)
      if reply.status is 400 | 429 { return }
      expect_status(201, reply)
    }
  })
}

fn main() {
  server = built.start_with_memory("256M")
  api.save_schema("api", schema)
  api.set_ceiling("eve", 0)
  api.set_ceiling("ann", 1_000_000)
  for key_bytes in [8_000, 1_000, 256, 255] { send_until_refused(key_bytes) }

  expect_status(201, api.submit(built.gateway(), "ann", query))
  built.stop(server)
}
