// These tests break each rule in `State.rules` on purpose. The routes never do, so nothing else
// would notice if a rule were weakened or removed.
import json
import ./allowance { Limits }
import ./samples { Shape, shop_json }

const now = Moment.epoch()
const limits = Limits { ceiling: 100, refill_per_hour: 0 }

fn charge_of(cost: u8) -> Charge {
  only = Branch { key: "a", fetch_cost: cost, record_cost: 0, page_size: 1, children: [] }
  Charge { allowance_id: "1", cost, plan: [only], expires_at: now + 1m }
}

fn set_balance(edit state: State, points: u8) {
  var allowance = Allowance.full("1", limits, now)
  allowance.spend(100 - points)
  state.allowances.put("ann", allowance)
}

// Returns the rule that someone in this role would break by this edit, or "". Before it, Ann has 70
// points and an open charge of 10. There are also four charges that can't be refunded to her.
fn broken_by(role: Int = access.gateway_role, make_edit: fn(edit State)) -> Text {
  var before = State {}
  set_balance(edit before, 70)
  before.charges.put(("ann", "open"), charge_of(10))
  before.charges.put(("ann", "expired"), Charge { ..charge_of(10), expires_at: now })
  before.charges.put(("ann", "of-removed"), Charge { ..charge_of(10), allowance_id: "0" })
  before.charges.put(("cy", "open"), Charge { ..charge_of(10), allowance_id: "2" })
  before.charges.put(("cy", "same-id"), charge_of(10))
  broken_from(before, role, make_edit)
}

fn broken_from(before: State, role: Int, make_edit: fn(edit State)) -> Text {
  var after = copy before, tx = saved_state.fake_tx("edge", now, role)
  make_edit(edit after)
  saved_state.run_rules(before, after, edit tx)
  "{(tx.broken_rule else return "").text()}"
}

test "a gateway can't change prices or limits" {
  expect broken_by(state => state.schemas.put("shop", Schema { fields: Map() }))
    == "only an operator changes prices"
  expect broken_by(state => state.allowances.put("bo", Allowance.full("1", limits, now)))
    == "only an operator changes limits"
  expect broken_by(state => state.allowances.remove("ann")) == "only an operator changes limits"
}

fn broken_by_saving(schema: Str) -> Text {
  broken_by(
    role: operator_role,
    state => state.schemas.put("shop", json.decode<Schema>(schema) catch _ {
      panic("it's a schema")
    }),
  )
}

test "not even an operator can save a schema that lacks a type" {
  expect broken_by_saving(shop_json) == ""
  missing = shop_json.replace(each(`"Tag": {`, `"Item": {`), `"Other": {`)
  expect broken_by_saving(missing) == "a schema declares every type that it uses"
}

test "an open charge is never edited" {
  expect broken_by(state => state.charges.put(("ann", "open"), charge_of(11)))
    == "an open charge is never edited"
}

fn broken_by_charging(caller: Str, balance: u8) -> Text {
  broken_by(state => {
    state.charges.put((caller, "new"), charge_of(5))
    set_balance(edit state, balance)
  })
}

test "a new charge is taken from its caller's allowance" {
  expect broken_by_charging("ann", 65) == ""
  for (caller, balance) in [("ann", 70), ("ann", 64), ("bo", 65)] {
    expect broken_by_charging(caller, u8(balance))
      == "a new charge is taken from its caller's allowance"
  }
}

test "a new charge can't be refundable to another allowance" {
  rule = broken_by(state => {
    state.charges.put(("ann", "new"), Charge { ..charge_of(5), allowance_id: "2" })
    set_balance(edit state, 65)
  })

  expect rule == "a new charge is taken from its caller's allowance"
}

const no_free_points = "points only come from refills, and from the caller's own charges"

fn broken_by_refunding(balance: u8, caller: Str = "ann", id: Str = "open") -> Text {
  broken_by(state => {
    state.charges.remove((caller, id))
    set_balance(edit state, balance)
  })
}

test "a refund closes a charge, and is no larger than it" {
  expect broken_by_refunding(80) == ""
  expect broken_by_refunding(81) == no_free_points
  expect broken_by(state => set_balance(edit state, 71)) == no_free_points
}

fn broken_by_refunding_above(minimum: u8, balance: u8) -> Text {
  var before = State {}
  set_balance(edit before, 70)
  before.charges.put(("ann", "open"), Charge { ..charge_of(10), minimum })
  broken_from(before, access.gateway_role, state => {
    state.charges.remove(("ann", "open"))
    set_balance(edit state, balance)
  })
}

test "a refund leaves the charge's minimum paid" {
  expect broken_by_refunding_above(4, 76) == "" and broken_by_refunding_above(10, 70) == ""
  expect broken_by_refunding_above(4, 77) == "a minimum charge is never refunded"
  expect broken_by_refunding_above(10, 71) == "a minimum charge is never refunded"
}

test "another caller's charge doesn't excuse a gain" {
  expect broken_by_refunding(71, "cy", each("open", "same-id")) == no_free_points
}

test "an expired charge, or a removed allowance's, doesn't excuse a gain" {
  expect broken_by_refunding(71, "ann", each("expired", "of-removed")) == no_free_points
}

test "one payment doesn't cover two charges" {
  rule = broken_by(state => {
    for id in ["first", "second"] { state.charges.put(("ann", id), charge_of(5)) }
    set_balance(edit state, 65)
  })

  expect rule == no_free_points
}

test "not even part of a point is free" {
  rule = broken_by(state => {
    _ = state.allowances.update("ann", ann => {
      refilling = ann.with_limits(Limits { ..limits, refill_per_hour: 1 }, now - 1ms)
      ann = refilling.with_limits(limits, now)
    })
  })

  expect rule == no_free_points
}

test "points aren't taken without a charge, and an allowance keeps its claim to refunds" {
  rule = "points only go to charges, or to a lower ceiling"
  expect broken_by(state => set_balance(edit state, 69)) == rule
  expect broken_by_refunding(69) == rule
  expect broken_by_refunding(70) == ""

  var renamed = Allowance.full("3", limits, now)
  renamed.spend(30)
  expect broken_by(state => state.allowances.put("ann", renamed)) == rule
}

test "an operator's new limits may cut a balance to the ceiling, but not change it otherwise" {
  for (ceiling, spent, rule) in [
    (50, 0, ""),
    (50, 1, "points only go to charges, or to a lower ceiling"),
    (200, 130, ""),
    (200, 129, no_free_points),
  ] {
    var changed = Allowance.full("1", Limits { ..limits, ceiling }, now)
    changed.spend(spent)
    expect broken_by(role: operator_role, state => state.allowances.put("ann", changed)) == rule
  }
}

fn broken_by_adding_to(free_fields: Size) -> Text {
  free = Branch { key: "a", fetch_cost: 0, record_cost: 0, page_size: 1, children: [] }
  var before = State {}
  set_balance(edit before, 70)
  before.charges.put(("ann", "wide"), Charge {
    ..charge_of(0),
    plan: List.filled(free_fields, free),
  })

  broken_from(before, access.gateway_role, state => state.charges.put(("ann", "new"), charge_of(0)))
}

test "no charge is opened on top of 100,000 unpaid fields" {
  expect broken_by_adding_to(99_999) == ""
  expect broken_by_adding_to(100_000) == "no charge is opened at the limit on unpaid fields"
}

test "every field of an open charge is either paid for or counted, at any depth" (
  requests: List<(Shape, Bool)>,
) {
  var state = State {}, unpaid = 0
  for at, (shape, is_free) in requests {
    var parts = copy shape.parts
    if is_free {
      parts = parts.map(part => samples.Part { ..part, fetch_cost: 0, record_cost: 0 })
    }

    plan = samples.plan_of(Shape { parts })
    paid = cost.total_price(plan)
    state.charges.put(("ann", "{at}"), Charge { ..charge_of(0), cost: paid, plan })
    unpaid += max(parts.size - paid, 0)
  }

  expect state.unpaid_fields("1") == unpaid and state.unpaid_fields("2") == 0
}

test "a refill can't be put off by dating a balance ahead" {
  rule = broken_by(state => {
    _ = state.allowances.update("ann", ann => { ann = ann.at(now + 1h) })
  })

  expect rule == "a refill is never put off"
}
