// The route by which a gateway reports what came back, and has the rest of a charge refunded.
import error
import json { Json }
import server/http { Request, Response }
import server/verbs { Verbs }
import ../access { Gateway }
import ../ledger
import ../schema { Name }
import ../state { CallerId, database }
import ../usage { Counted }
import ./room

pub fn add_routes(edit router: http.Router<Text>) {
  router.write("POST /allowances/:caller/charges/:id/settlement", settle_charge)
}

data Outcome is Json { counts: Map<Name, Counted> }

fn settle_charge(
  gateway: Gateway,
  request: Request,
  caller: CallerId,
  id: Str,
  body: http.Body,
  outcome: http.Later<Outcome>,
) -> Response {
  room.for_counts(body.bytes.size, () => close_charge(gateway, request, caller, id, outcome.read()))
}

fn close_charge(
  gateway: Gateway,
  request: Request,
  caller: Str,
  id: Str,
  outcome: Outcome,
) -> Response {
  room.write(request, gateway, (state, tx) => {
    http.json_of(200, ledger.settle(edit state, caller, id, outcome.counts, tx.now))
  }) catch error.Error { status: 507, .. } {
    // A key can take more memory than closing its charge frees, and a plain change saves none. The
    // refund still happens only once, since a repeat finds no open charge.
    settlement = database.change(gateway, (state, tx) => {
      tx.allow_when_full()
      ledger.settle(edit state, caller, id, outcome.counts, tx.now)
    })

    http.json_of(200, settlement)
  }
}
