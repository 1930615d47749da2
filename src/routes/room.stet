// Keeps memory free for settlements to work in. Every change that a gateway makes goes through this
// module, which decides what it may do when memory is full.
//
// Two thresholds matter, and both are Stet's own. Only the limit is ours to set, by STET_MEMORY.
// - At 70% of the limit, `config.has_memory_for_growth` turns false, and we call the memory full.
// - At 75%, the store stops adding data, and the runtime stops any request that needs more than a
//   little.
// The 5% between them is the room that's kept.
import error
import runtime
import server/config
import server/http { Request, Response }
import server/saved_state { Edit }
import server/slots
import ../access { Gateway }
import ../state { State, database }

// Saves the charge that `f` makes, and returns its receipt, or fails with 507 if memory is full. If
// `f` returns none, so does this. Nothing is then saved, and the request may try again.
pub fn write_charge(request: Request, gateway: Gateway, f: Edit<State, Response?>) -> Response? {
  response = write(request, gateway, (state, tx) => {
    f(edit state, edit tx) else {
      tx.rollback()
      http.empty(rolled_back)
    }
  })

  if response.status == rolled_back { none } else { response }
}

// The store only allows a second write if the first was rolled back, and then rejected with a 4xx.
// This one never leaves `write_charge`, and no receipt has it. A failure would do too, but is
// slower.
const rolled_back: u16 = 429

// Saves the settlement that `f` makes, even if memory is full.
pub fn write_settlement(request: Request, gateway: Gateway, f: Edit<State, Response>) -> Response {
  write(request, gateway, f) catch error.Error { status: 507, .. } {
    // An idempotency key can take more memory than closing its charge frees, and a plain change
    // saves none. The refund still happens only once, since a repeat finds no open charge.
    database.change(gateway, (state, tx) => {
      tx.allow_when_full()
      f(edit state, edit tx)
    })
  }
}

// Saves an edit to rows that already exist. It adds no data and no idempotency key, so it needs no
// room.
pub fn change_in_place(gateway: Gateway, f: Edit<State>) { database.change(gateway, f) }

// Like `database.write`, but fails with 507 if it would save anything in a full memory. Repeats and
// refusals are still answered.
fn write(request: Request, gateway: Gateway, f: Edit<State, Response>) -> Response {
  has_room = config.has_memory_for_growth()
  database.write(request, gateway, (state, tx) => {
    response = f(edit state, edit tx)
    if not has_room and not tx.saves_nothing() { fail no_room() }
    response
  })
}

fn no_room() -> error.Error {
  full = error.new(507, "memory is full, so nothing was saved", code: "memory")
  error.with_client_message(full, "there's no room to save it")
}

// How much memory long bodies and replies may hold between them. More bodies wait unread. A 32nd of
// the limit leaves part of the room that's kept, and 2 MiB is enough for the longest body.
pub fn for_bodies() -> Size? { max((try runtime.read(:memory_limit)) / 32, 2 << 20) }

// Counts take many times their length once they're read, so only this many bytes of them are
// handled at once. The longest go one at a time, and leave a share for short ones to pass them.
const counts_at_once = 128 << 10
const largest_share = 96 << 10

// Runs `f`, which reads and settles this many bytes of counts, once there's room for them.
pub fn for_counts<R, E>(bytes: Size, f: fn() -> R fails E) -> R {
  // The request's own time limit ends the wait.
  slots.run_when_free_by_size("counts", min(bytes, largest_share), counts_at_once, forever, f)
    else fail error.new(503, "gave up waiting for other settlements", code: "busy")
}
