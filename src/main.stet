// A rate limiter that prices nested data requests by their shape. README.md describes its API, and
// NOTES.md lists the rules that must always hold.

import cores
import settings
import system
import server/config
import server/http
import server/saved_state
import server/slots
import ./access
import ./costliest
import ./ledger
import ./routes/allowances
import ./routes/charges
import ./routes/expiry
import ./routes/fitted
import ./routes/keys
import ./routes/quotes
import ./routes/room
import ./routes/schemas
import ./routes/settlements
import ./shrink
import ./state { database }

// Explaining a cost can be slow, and its caller pays nothing. So it's only ever done in a read, and
// never in a change, which every other write would wait for.
claim before shrink.to_fit(_, _) inside saved_state.Database.read { true }
claim before costliest.branch(_) inside saved_state.Database.read { true }

fn add_routes(edit router: http.Router<Text>) {
  schemas.add_routes(edit router)
  allowances.add_routes(edit router)

  // A query comes from a gateway's own callers, and its size bounds the work of pricing it.
  router.with(http.Options { max_body: 65_536 }, group => {
    quotes.add_routes(edit group)
    charges.add_routes(edit group)
    fitted.add_routes(edit group)
  })

  // This has the server's larger limit, since counts can be a few times as long as their query.
  settlements.add_routes(edit router)

  expiry.add_job(edit router)
  router.health("/healthz", () => true)
}

pub fn main() {
  system.private_file_modes()  // so that this machine's other users can't read what it saves
  host = settings.host("HOST") else "127.0.0.1"
  port = settings.port("PORT") else 8080
  tokens = access.read_tokens()
  http_config = http.Config {
    max_body: 1 << 20,
    max_body_memory: room.for_bodies(),
    staff_role: access.operator_role,
    logged_params: ["name", "caller", "id"],
  }

  // A gateway sends a key with every request, and only retries for as long as its own caller waits.
  store_options = saved_state.Options {
    idempotency_key_ttl: ledger.time_to_settle,
    max_idempotency_keys_per_caller: system.no_limit,
  }

  // Check the settings first, since opening the data may upgrade it, and that can't be undone.
  http_config.validate(host)
  with saved_state.Store = database.open(store_options), slots.Slots = slots.SlotTable.new() {
    cores.each(config.core_count(port), _ => {
      http.serve(
        host,
        port,
        http_config,
        request => tokens.sign_in(request),
        http.coded_errors,
        add_routes,
        store: database.upkeep(),
        order: keys.Limited {},
      )
    })
  }
}
