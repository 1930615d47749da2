// The route by which a gateway reports what came back, and has the rest of a charge refunded.
import json { Json }
import server/http { Request, Response }
import server/verbs { Verbs }
import ../access { Gateway }
import ../ledger
import ../schema { Name }
import ../state { CallerId }
import ../usage { Counted }
import ./room

pub fn add_routes(edit router: http.Router<Text>) {
  router.write("POST /allowances/:caller/charges/:id/settlement", settle_charge)
}

data Outcome is Json { counts: Map<Name, Counted> }

fn settle_charge(
  gateway: Gateway,
  request: Request,
  caller: CallerId,
  id: Str,
  body: http.Body,
  outcome: http.Later<Outcome>,
) -> Response {
  room.for_counts(body.bytes.size, () => {
    Outcome { counts } = outcome.read()
    room.write_settlement(request, gateway, (state, tx) => {
      http.json_of(200, ledger.settle(edit state, caller, id, counts, tx.now))
    })
  })
}
