// The route by which a gateway has a request charged as it stands, or refused.
import json
import server/http { Request, Response }
import server/verbs { Verbs }
import ../access { Gateway }
import ../ledger { Receipt }
import ../query { Query }
import ../state { CallerId, database }
import ./clock { follow_clock_back }
import ./refusals { refuse }
import ./room
import ./turns

pub fn add_routes(edit router: http.Router<Text>) {
  router.write("POST /allowances/:caller/charges", charge)
}

// The charge is made inside the change, so that no other request can spend the same points. A
// refusal is explained outside it, so the request may have become affordable, and is then retried.
fn charge(gateway: Gateway, request: Request, caller: CallerId, query: Query) -> Response {
  follow_clock_back(gateway, caller)
  loop {
    accepted = turns.together(caller, () => room.write_charge(request, gateway, (state, tx) => {
      accept(try ledger.charge(edit state, caller, tx.new_id(), query, tx.now))
    }))

    return accepted else current_refusal(request, caller, query) else continue
  }
}

fn accept(receipt: Receipt) -> Response {
  claim result.status == 201 and result.bytes() is some(text) and json.spells(text, receipt)

  http.json_of(201, receipt)
}

// Returns none if the caller can afford the query by now.
fn current_refusal(request: Request, caller: Str, query: Query) -> Response? {
  now = Clock.now()
  database.read(request, state => {
    ledger.refusal(state, caller, query, now).map(refusal => refuse(refusal))
  })
}
