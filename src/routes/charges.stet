// The routes by which gateways have requests priced.
import json { Json }
import server/http { Request }
import server/verbs { Verbs }
import ../access { Gateway }
import ../cost { Points }
import ../query { Query }
import ../state { database }

pub fn add_routes(edit router: http.Router<Text>) {
  // A query comes from a gateway's own callers, and its size bounds the work of pricing it.
  router.with(http.Options { max_body: 65_536 }, group => { group.read("POST /quotes", quote) })
}

// In every reply, a cost is null if it's more than any allowance can hold.
data Quote { cost: Points? }
Quote is Json { writes_null = true }

fn quote(_: Gateway, request: Request, query: Query) -> Quote {
  database.read(request, state => Quote { cost: Points.of(cost.total_price(state.plan(query))) })
}
