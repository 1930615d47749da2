// Takes the cost of a request from its caller's allowance, and gives back what it didn't use.
import error
import json { Json }
import ./allowance { Allowance, parts_per_point }
import ./cost { Branch, Points, Price, priceless, worst_total }
import ./costliest { Share }
import ./prune
import ./query { Query, cut_query_has_plan, version_cost_is_enough }
import ./schema { Name, UnitCost }
import ./shrink
import ./state { Charge, Repeat, State, unpaid_field_limit }
import ./usage { Counted, actual_total, respects_pages }

// After this, a charge stands in full. The request may have run, so nothing is refunded.
pub const time_to_settle = 10m

pub data Receipt is Json { id: Text, cost: Points, available: Points, expires_at: Moment }

pub data Suggestion is Json { cost: Points, request: Query }

// `least_price` is the quote of the cheapest permitted version, so it includes the minimum charge.
// `wait_seconds` is how long until the same request is affordable, or none if it never will be.
pub data Refusal {
  price: Price,
  least_price: Price,
  available: Points,
  wait_seconds: Int?,
  costliest_branch: List<Share>,
  suggestion: Suggestion?,
}

// The allowance that the caller has at `now`, for claims.
spec fn held_by(state: State, caller: Str, now: Moment) -> Allowance? {
  allowance = try state.allowances.row(caller)
  allowance.at(now)
}

// Whether the stored allowance is `held`, with just its balance changed to `parts`.
spec fn is_left_with(state: State, caller: Str, held: Allowance, parts: Int) -> Bool {
  state.allowances.row(caller) is some(stored)
    and stored.parts == parts
    and (stored.id, stored.limits, stored.as_of) == (held.id, held.limits, held.as_of)
}

// Whether every other caller's allowance, every other open charge and every schema is as it was.
spec fn leaves_others_alone(before: State, after: State, caller: Str, id: Str) -> Bool {
  after.allowances.differs_only_at(before.allowances, caller)
    and after.charges.differs_only_at(before.charges, (caller, id))
    and identical(after.schemas, before.schemas)
}

// Whether refilling pays for `quote` after this many seconds and no sooner, or never if it's none.
spec fn is_shortest_wait(wait_seconds: Int?, held: Allowance, quote: Int) -> Bool {
  seconds = wait_seconds else return quote > held.limits.ceiling or held.limits.refill_per_hour == 0
  per_second = 1_000 * held.limits.refill_per_hour
  missing = quote * parts_per_point - held.parts
  quote <= held.limits.ceiling and (seconds - 1) * per_second < missing <= seconds * per_second
}

// Whether this is a permitted version that `budget` pays for, or none if there's no such version.
spec fn is_affordable_version(
  suggestion: Suggestion?,
  state: State,
  query: Query,
  budget: Int,
) -> Bool {
  offer = suggestion else return all_versions_cost_over(budget, state, query)
  offer.request.is_version_of(query)
    and state.quote(offer.request) is some(quote)
    and quote == offer.cost
    and quote <= budget
}

spec fn all_versions_cost_over(budget: Int, state: State, query: Query) -> Bool {
  every version: Query {
    if version.is_version_of(query) and state.quote(version) is some(quote) { quote > budget }
  }
}

// Whether all but its wait is right, for a caller who has `budget`.
spec fn Refusal.explains(self, state: State, query: Query, budget: Int) -> Bool {
  @price == min(state.quote(query) else 0, priceless)
    and @available == budget
    and is_affordable_version(@suggestion, state, query, budget)
    and all_versions_cost_over(@least_price - 1, state, query)
    and (@suggestion is none) == (@least_price > budget)
    and any plan: List<Branch> {
      state.is_plan_of(query, plan)
        and costliest.is_branch(@costliest_branch, plan, "", 1)
        and any least: Price {
          prune.is_least_fields_price(least, plan)
            and @least_price == max(least, state.minimum_charge(query))
        }
    }
}

// Whether the query matches a saved schema, and the caller has an allowance that can open a charge.
spec fn can_submit(state: State, caller: Str, query: Query) -> Bool {
  state.quote(query) is not none
    and state.allowances.row(caller) is some(allowance)
    and state.unpaid_fields(allowance.id) < 100_000
}

// Returns none if the caller can't afford the query, and `refusal` then says why. `id` has to be
// new. With a `repeat_key`, `repeat` can find the charge again.
pub fn charge(
  edit state: State,
  caller: Str,
  id: Str,
  query: Query,
  now: Moment,
  repeat_key: Str? = none,
) -> Receipt? {
  spec quote = (old state).quote(query) else 0
  spec held = held_by(old state, caller, now)
  claim succeeds == can_submit(old state, caller, query)
  claim if succeeds and held is some(before) {
    (result is not none) == (quote <= before.available())
  }

  claim if succeeds and held is some(before) and result is some(receipt) {
    (receipt.id, receipt.cost) == (id, quote)
      and receipt.available == before.available() - quote
      and receipt.expires_at == now + 10m
      and is_left_with(state, caller, before, before.parts - quote * parts_per_point)
  }

  // The charge is new, and is saved as the receipt describes it.
  claim if succeeds and held is some(before) and result is some(receipt) {
    (old state).charges.row((caller, id)) is none
      and state.charges.row((caller, id)) is some(open)
      and (open.allowance_id, open.cost, open.expires_at) == (before.id, quote, receipt.expires_at)
      and (old state).is_plan_of(query, open.plan)
      and (old state).schemas.row(query.schema)?.minimum_charge == some(open.minimum)
  }

  claim if fails or result is none { identical(state, old state) }
  claim leaves_others_alone(old state, state, caller, id)

  plan = state.plan(query)
  var allowance = allowance_to_charge(state, caller, now)
  minimum = state.minimum_charge(query)
  price = cost.quote(plan, minimum)
  if price > allowance.available() { return none }

  allowance.spend(price)
  state.allowances.put(caller, allowance)
  expires_at = now + time_to_settle
  state.charges.insert((caller, id), Charge {
    allowance_id: allowance.id,
    cost: price,
    plan,
    expires_at,
    repeat: repeat_key.map(key => Repeat { key, available: allowance.available() }),
    minimum,
  })

  Receipt { id, cost: price, available: allowance.available(), expires_at }
}

// Returns the receipt of the open charge that has this key, and the version of `query` that it's
// for. The charge has to have been cut from that query.
pub fn repeat(state: State, repeat_key: Text, query: Query, now: Moment) -> (Receipt, Query)? {
  for row in state.charges.all_with_key(it => it.repeat_key, repeat_key) {
    ((_, id), open) = (row.key(), row.value())
    if now < open.expires_at and open.repeat is some(kept) {
      receipt = Receipt {
        id,
        cost: open.cost,
        available: kept.available,
        expires_at: open.expires_at,
      }

      return (receipt, query.cut_to(open.plan))
    }
  }

  none
}

// Explains why the caller can't afford the query, or returns none if they can.
pub fn refusal(state: State, caller: Str, query: Query, now: Moment) -> Refusal? {
  spec quote = state.quote(query) else 0
  spec held = held_by(state, caller, now)
  claim succeeds == can_submit(state, caller, query)
  claim if succeeds and held is some(before) { (result is none) == (quote <= before.available()) }

  claim if succeeds and held is some(before) and result is some(refused) {
    refused.explains(state, query, before.available())
      and is_shortest_wait(refused.wait_seconds, before, quote)
  }

  plan = state.plan(query)
  allowance = allowance_to_charge(state, caller, now)
  minimum = state.minimum_charge(query)
  price = cost.quote(plan, minimum)
  if price <= allowance.available() { return none }

  least_price = max(prune.least_fields_price(plan), minimum)
  proof too_little_for_any_version(least_price - 1, state, query, plan)
  Refusal {
    price,
    least_price,
    available: allowance.available(),
    wait_seconds: allowance.seconds_until(price),
    costliest_branch: costliest.branch(plan),
    suggestion: suggest(query, plan, minimum, allowance.available(), proof_only(state)),
  }
}

// What a fitted charge should take. In a refusal, `wait_seconds` is for the cheapest version.
pub type Fit = whole | cut(Suggestion) | refused(Refusal)

pub fn fit(state: State, caller: Str, query: Query, now: Moment) -> Fit {
  spec quote = state.quote(query) else 0
  spec held = held_by(state, caller, now)
  claim succeeds == can_submit(state, caller, query)
  claim if succeeds and held is some(before) { (result is :whole) == (quote <= before.available()) }

  claim if succeeds and held is some(before) and result is :cut(version) {
    is_affordable_version(version, state, query, before.available())
  }

  claim if succeeds and held is some(before) and result is :refused(refused) {
    refused.explains(state, query, before.available())
      and refused.suggestion is none
      and is_shortest_wait(refused.wait_seconds, before, refused.least_price)
  }

  var refused = refusal(state, caller, query, now) else return :whole
  if refused.suggestion is some(version) { return :cut(version) }
  refused.wait_seconds = state.allowance_of(caller).at(now).seconds_until(refused.least_price)
  :refused(refused)
}

// The limit doesn't depend on the request, so it can't refuse one that was just suggested.
fn allowance_to_charge(state: State, caller: Str, now: Moment) -> Allowance {
  allowance = state.allowance_of(caller).at(now)
  if state.unpaid_fields(allowance.id) >= unpaid_field_limit {
    fail error.new(429, "that caller has too many unsettled charges", code: "too_many_open_charges")
  }

  allowance
}

// Once the budget covers the minimum, it pays for just the versions whose fields it pays for.
fn suggest(
  query: Query,
  plan: [Branch],
  minimum: UnitCost,
  budget: Points,
  state: ProofOnly<State>,
) -> Suggestion? {
  proved require state.is_plan_of(query, plan), minimum == state.minimum_charge(query)
  claim is_affordable_version(result, state, query, budget)
  claim (result is not none) == (minimum <= budget and prune.is_enough(budget, plan))

  proof too_little_for_any_version(budget, state, query, plan)
  if budget < minimum { return none }
  smaller = try shrink.to_fit(plan, budget)
  request = query.cut_to(smaller)
  prove request.is_version_of(query) and state.is_plan_of(request, smaller) by {
    if state.schemas.row(query.schema) is some(schema) {
      cut_query_has_plan(request, query, schema, smaller, plan)
    }
  }

  // So when the request is submitted, it will be quoted at what this plan costs.
  proof state.plan_has_quote(request, smaller)
  Suggestion { cost: cost.quote(smaller, minimum), request }
}

proof fn too_little_for_any_version(budget: Int, state: State, query: Query, plan: [Branch]) {
  require state.is_plan_of(query, plan)

  claim (state.minimum_charge(query) <= budget and prune.is_enough(budget, plan))
    or all_versions_cost_over(budget, state, query)

  if state.schemas.row(query.schema) is some(schema) {
    prove every version: Query {
      if version.is_version_of(query) { prune.is_enough(version.full_cost(schema), plan) }
    } by {
      version_cost_is_enough(version, query, schema, plan)
    }
  }
}

// `refunded` is the difference between the two costs, or as much of it as fits under the ceiling.
pub data Settlement is Json {
  quoted_cost: Points,
  actual_cost: Points,
  refunded: Points,
  available: Points,
}

// Closes a charge. Fails if it isn't open, or if its request couldn't have had these counts.
pub fn settle(
  edit state: State,
  caller: Str,
  id: Str,
  counts: Map<Name, Counted>,
  now: Moment,
) -> Settlement {
  spec held = held_by(old state, caller, now)
  spec open = (old state).charges.row((caller, id))
  claim succeeds
    == (held is some(before)
      and open is some(paid)
      and paid.allowance_id == before.id
      and now < paid.expires_at
      and respects_pages(paid.plan, 1, counts))
  claim if succeeds and held is some(before) and open is some(paid) {
    actual = max(actual_total(paid.plan, 1, counts), paid.minimum)
    unused = max(worst_total(paid.plan), paid.minimum) - actual
    full = before.limits.ceiling * parts_per_point
    0 <= unused <= paid.cost
      and is_left_with(state, caller, before, min(before.parts + unused * parts_per_point, full))
      and result.quoted_cost == paid.cost
      and result.actual_cost == actual
      and result.refunded == min(unused, before.limits.ceiling - before.available())
      and result.available == before.available() + result.refunded
  }

  // Whatever the counts say, the caller is left out of pocket by the minimum.
  claim if succeeds and held is some(before) and open is some(paid) {
    state.allowances.row(caller) is some(after)
      and paid.cost - (after.available() - before.available()) >= paid.minimum
  }

  claim if succeeds { state.charges.row((caller, id)) is none } else { identical(state, old state) }
  claim leaves_others_alone(old state, state, caller, id)

  var allowance = state.allowance_of(caller).at(now)
  closing = state.charges.get((caller, id)) else fail no_open_charge()
  if closing.allowance_id != allowance.id or now >= closing.expires_at { fail no_open_charge() }
  actual_cost = max(usage.used(closing.plan, counts), closing.minimum)

  had = allowance.available()
  allowance.refund(closing.cost - actual_cost)
  state.allowances.put(caller, allowance)
  state.charges.remove((caller, id))

  available = allowance.available()
  Settlement { quoted_cost: closing.cost, actual_cost, refunded: available - had, available }
}

fn no_open_charge() -> error.Error {
  error.new(404, "that charge is unknown, settled or expired", code: "no_open_charge")
}
