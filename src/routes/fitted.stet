// The route by which a gateway has a request charged whole, or else cut to what its caller can
// afford.
import error
import json { Json }
import server/http { Request, Response }
import server/verbs { Verbs }
import ../access { Gateway }
import ../cost { Points }
import ../ledger { Fit, Receipt }
import ../query { Query }
import ../state { CallerId, State, database }
import ./clock { follow_clock_back }
import ./refusals { refuse }
import ./room
import ./turns

pub fn add_routes(edit router: http.Router<Text>) {
  router.write("POST /allowances/:caller/fitted-charges", charge_fitted)
}

// Fitting can be slow, so it's done in a read, and its points may be gone before the change. A busy
// caller's other charges could take them every time, so after the first time those have to wait.
fn charge_fitted(gateway: Gateway, request: Request, caller: CallerId, query: Query) -> Response {
  follow_clock_back(gateway, caller)
  var response = turns.together(caller, () => {
    write_fit(gateway, request, caller, query, :whole) else try_fit(gateway, request, caller, query)
  })

  loop {
    if response is some(reply) { return reply }
    response = turns.alone(caller, () => try_fit(gateway, request, caller, query))
  }
}

// Fits the query to the balance, and returns its receipt or its refusal, or none if the fit no
// longer holds.
fn try_fit(gateway: Gateway, request: Request, caller: Str, query: Query) -> Response? {
  fit = current_fit(request, caller, query)

  // Even a refusal goes through a write, since a twin with the same idempotency key may be what
  // spent the points, and its receipt is then the answer.
  accepted = write_fit(gateway, request, caller, query, fit)
  if accepted is none and fit is :refused(refusal) { refuse(refusal) } else { accepted }
}

fn current_fit(request: Request, caller: Str, query: Query) -> Fit {
  now = Clock.now()

  // If the query can't be submitted, charging it whole fails in the same way, unless it's a repeat.
  database.read(request, state => ledger.fit(state, caller, query, now) catch _ { :whole })
}

// Returns the receipt for `fit`, or the first receipt if this is a repeat, or else none.
fn write_fit(gateway: Gateway, request: Request, caller: Str, query: Query, fit: Fit) -> Response? {
  key = repeat_key_of(gateway, request)
  room.write_charge(request, gateway, (state, tx) => {
    take_fit(edit state, caller, tx.new_id(), query, fit, tx.now, key)
  }) catch error.Error(e) {
    if e.code != "already_done" { fail e }
    forgotten_receipt(request, query, key else fail e) else fail e
  }
}

// Returns none if the balance or the prices have changed, so that `fit` no longer holds. The change
// then has to be rolled back.
fn take_fit(
  edit state: State,
  caller: Str,
  id: Str,
  query: Query,
  fit: Fit,
  now: Moment,
  repeat_key: Str?,
) -> Response? {
  spec to_run = version_in(fit) else query
  spec quoted = (old state).quote(to_run) else 0
  spec had = (old state).allowances.row(caller)?.at(now).available() else 0
  claim if succeeds {
    (result is not none) == match fit {
      :whole => quoted <= had
      :cut(version) => quoted <= had and quoted == version.cost
      :refused(_) => false
    }
  }

  // It takes exactly the quote of the request that the gateway is told to run.
  claim if succeeds and result is some(response) {
    state.allowances.row(caller)?.available() == some(had - quoted)
      and state.charges.row((caller, id)) is some(open)
      and (old state).is_plan_of(to_run, open.plan)
      and (old state).schemas.row(to_run.schema)?.minimum_charge == some(open.minimum)
      and any receipt: Receipt {
        (receipt.id, receipt.cost, receipt.expires_at) == (id, quoted, open.expires_at)
          and receipt.available == had - quoted
          and is_fitted_receipt(response, receipt, version_in(fit))
      }
  }

  match fit {
    :whole => accept_fitted(try ledger.charge(edit state, caller, id, query, now), none)
    :cut(version) => {
      receipt = try ledger.charge(edit state, caller, id, version.request, now, repeat_key)
      if receipt.cost != version.cost { return none }
      accept_fitted(receipt, version.request)
    }
    :refused(_) => none
  }
}

spec fn version_in(fit: Fit) -> Query? {
  if fit is :cut(version) { version.request } else { none }
}

// `request` is the version that the gateway must run, or null if that's the one that it sent.
data FittedReceipt {
  id: Text,
  cost: Points,
  available: Points,
  expires_at: Moment,
  request: Query?,
}

FittedReceipt is Json { writes_null = true }

fn accept_fitted(receipt: Receipt, take request: Query?) -> Response {
  claim is_fitted_receipt(result, receipt, old request)

  Receipt { id, cost, available, expires_at } = receipt
  body = FittedReceipt { id, cost, available, expires_at, request }
  http.json(201, json.encode_deep(body) catch _ { panic("a query's depth is limited") })
}

spec fn is_fitted_receipt(response: Response, receipt: Receipt, request: Query?) -> Bool {
  response.status == 201 and response.bytes() is some(text) and any told: FittedReceipt {
    json.spells(text, told)
      and (told.id, told.cost, told.available) == (receipt.id, receipt.cost, receipt.available)
      and told.expires_at == receipt.expires_at
      and identical(told.request, request)
  }
}

// Each gateway's idempotency keys are its own. Open charges are saved with this spelling.
fn repeat_key_of(gateway: Gateway, request: Request) -> Text? {
  request.header("idempotency-key").map(key => "{gateway.id}:{key}")
}

// The store doesn't keep a long response if memory is half full. But a gateway can't run what it
// has paid for without the receipt, so that's written again if its charge is still open.
fn forgotten_receipt(request: Request, query: Query, repeat_key: Text) -> Response? {
  now = Clock.now()
  found = database.read(request, state => ledger.repeat(state, repeat_key, query, now))
  (receipt, version) = try found
  accept_fitted(receipt, version).as_repeat()
}
