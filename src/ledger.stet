// Takes the cost of a request from its caller's allowance.
import ./allowance { Allowance, parts_per_point }
import ./cost { Branch, Points, Price, worst_total }
import ./costliest { Share }
import ./shrink
import ./state { State }

pub data Receipt { cost: Points, available: Points }

// `wait_seconds` is how long until the same request is affordable, or none if it never will be.
pub data Refusal {
  price: Price,
  available: Points,
  wait_seconds: Int?,
  costliest_branch: List<Share>,
  suggestion: List<Branch>?,
}

pub type Decision = charged(Receipt) | refused(Refusal)

// The allowance that the caller has at `now`, for claims.
spec fn held_by(state: State, caller: Str, now: Moment) -> Allowance? {
  allowance = try state.allowances.row(caller)
  allowance.at(now)
}

// Fails if the caller has no allowance.
pub fn charge(edit state: State, caller: Str, plan: List<Branch>, now: Moment) -> Decision {
  spec quote = worst_total(plan)
  spec held = held_by(old state, caller, now)
  claim fails == (held is none)
  claim if succeeds and held is some(before) {
    (result is :charged(_)) == (quote <= before.available())
  }

  claim if succeeds and held is some(before) and result is :charged(receipt) {
    receipt.cost == quote
      and state.allowances.row(caller)?.parts == some(before.parts - quote * parts_per_point)
  }

  claim if succeeds and held is some(before) and result is :refused(refused) {
    match refused.suggestion {
      some(smaller) =>
        worst_total(smaller) <= before.available() and shrink.is_shrunk(smaller, plan)
      none => cost.limited_total(plan, 1) > before.available()
    }
  }

  claim if fails or result is :refused(_) { identical(state, old state) }
  claim state.allowances.differs_only_at(old state.allowances, caller)

  var allowance = state.allowance_of(caller).at(now)
  price = cost.total_price(plan)
  if price > allowance.available() { return :refused(refusal(allowance, plan, price)) }

  allowance.spend(price)
  state.allowances.put(caller, allowance)
  :charged(Receipt { cost: price, available: allowance.available() })
}

fn refusal(allowance: Allowance, plan: [Branch], price: Price) -> Refusal {
  Refusal {
    price,
    available: allowance.available(),
    wait_seconds: allowance.seconds_until(price),
    costliest_branch: costliest.branch(plan),
    suggestion: shrink.to_fit(plan, allowance.available()),
  }
}
