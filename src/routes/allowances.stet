// The routes by which operators give callers their allowances.
import json { Json }
import server/http { Request, Response }
import server/verbs { Verbs }
import ../access { Gateway, Operator }
import ../allowance { Allowance, Limits }
import ../cost { Points }
import ../state { CallerId, database }
import ./paging { Paging }

pub fn add_routes(edit router: http.Router<Text>) {
  router.read("GET /allowances", list)
  router.read("GET /allowances/:caller", show)

  // allow(mass-assignment): both limits are the operator's to set.
  router.write("PUT /allowances/:caller", save)
  router.write("DELETE /allowances/:caller", remove)
}

data Balance is Json { caller: Text, ceiling: Points, refill_per_hour: Points, available: Points }

fn balance(caller: Str, allowance: Allowance, now: Moment) -> Balance {
  Limits { ceiling, refill_per_hour } = allowance.limits
  Balance { caller, ceiling, refill_per_hour, available: allowance.at(now).available() }
}

data Balances { allowances: List<Balance>, next: Text? }
Balances is Json { writes_null = true }

fn list(_: Operator, request: Request, paging: Paging) -> Balances {
  now = Clock.now()
  database.read(request, state => {
    page = state.allowances.all().page(paging.from, paging.limit, (caller, allowance) => {
      some(balance(caller, allowance, now))
    })

    Balances { allowances: page.items, next: page.next }
  })
}

fn show(_: Gateway, request: Request, caller: CallerId) -> Balance {
  balance(caller, database.read(request, state => state.allowance_of(caller)), Clock.now())
}

fn save(operator: Operator, request: Request, caller: CallerId, limits: Limits) -> Response {
  database.write(request, operator, (state, tx) => {
    existing = state.allowances.get(caller)
    allowance =
      existing?.with_limits(limits, tx.now) else Allowance.full(tx.new_id(), limits, tx.now)
    state.allowances.put(caller, allowance)
    http.json_of(if existing is none { 201 } else { 200 }, balance(caller, allowance, tx.now))
  })
}

// Its open charges are left to expire, since there may be too many to remove in one change.
fn remove(operator: Operator, request: Request, caller: CallerId) -> Response {
  database.write(request, operator, (state, _) => {
    _ = state.allowance_of(caller)
    state.allowances.remove(caller)
    http.empty(204)
  })
}
