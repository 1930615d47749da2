// Limits the idempotency key of every write. A cut charge keeps its key in memory and in an index,
// and nobody pays for that.
import error
import server/http

const max_key_bytes = 255

// The usual order of refusals, with the key's length checked just after the caller.
pub data Limited {}

pub Limited is http.Order<Text> {
  fn answer(self, edit arrived: http.Arrived<Text>, steps: http.OrderSteps<Text>) -> http.Response {
    arrived.require_path()
    route = arrived.require_route()
    if route.writes {
      arrived.require_caller()
      check_key(arrived.request())
    }

    arrived.run(steps, route)
  }
}

fn check_key(request: http.Request) {
  // This fails if the header was sent twice, which the write refuses with its own error.
  sent = request.header_bytes("idempotency-key") catch error.Error { status: 400, .. } { return }
  if sent is some(key) and key.size > max_key_bytes {
    fail error.new(
      400,
      "an idempotency key may have {max_key_bytes} bytes at most",
      code: "idempotency_key_too_long",
    )
  }
}
