// Makes sure that a settlement has memory to work in. Once three quarters of the limit is in use,
// the runtime stops any request that needs more than a little.
import error
import runtime
import server/config
import server/http { Request, Response }
import server/saved_state
import server/slots
import ../access { Gateway }
import ../state { State, database }

// Like `database.write`, but fails with 507 once data takes 70% of the memory. The store itself
// would go on to 75%, and leave a large settlement nothing. Repeats and refusals are still
// answered.
pub fn write(request: Request, gateway: Gateway, f: saved_state.Edit<State, Response>) -> Response {
  has_room = config.has_memory_for_growth()
  database.write(request, gateway, (state, tx) => {
    response = f(edit state, edit tx)
    if not has_room and not tx.saves_nothing() { fail no_room() }
    response
  })
}

fn no_room() -> error.Error {
  full = error.new(507, "memory is full, so nothing was saved", code: "memory")
  error.with_client_message(full, "there's no room to save it")
}

// How much memory long bodies and replies may hold between them. More bodies wait unread. It leaves
// part of the 5% that `write` keeps free, and always has room for the longest.
pub fn for_bodies() -> Size? { max((try runtime.read(:memory_limit)) / 32, 2 << 20) }

// Counts take many times their length once they're read, so only this many bytes of them are
// handled at once. The longest go one at a time, and leave a share for short ones to pass them.
const counts_at_once = 128 << 10
const largest_share = 96 << 10

// Runs `f`, which reads and settles this many bytes of counts, once there's room for them.
pub fn for_counts<R, E>(bytes: Size, f: fn() -> R fails E) -> R {
  // The request's own time limit ends the wait.
  slots.run_when_free_by_size("counts", min(bytes, largest_share), counts_at_once, forever, f)
    else fail error.new(503, "gave up waiting for other settlements", code: "busy")
}
