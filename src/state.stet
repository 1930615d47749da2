// The stored data, and the rules that every change to it has to pass. Each rule is proved for every
// route and job, and is also checked as the server runs.
import error
import server/saved_state { Tx }
import server/store
import ./access { operator_role }
import ./allowance { Allowance, parts_per_point }
import ./cost { Branch, Points, total_price, worst_total }
import ./problem
import ./query { Query, plan_has_full_cost }
import ./schema { Schema, UnitCost }

// Whoever a gateway makes a request for, under whatever name it knows them by.
pub type CallerId = Text where 1 <= it.size <= 256

// A charge that hasn't been settled. It keeps its plan and its minimum, so a later change of prices
// can't alter it.
pub data Charge {
  allowance_id: Text,
  cost: Points,
  plan: List<Branch>,
  expires_at: Moment,
  repeat: Repeat? = none,
  minimum: UnitCost = 0,
} where cost == max(total_price(plan), minimum)

// What else it takes to write a cut request's receipt again. `key` is its gateway's name, a colon
// and its idempotency key.
pub data Repeat { key: Text, available: Points }

// A plan takes memory for each of its fields. An allowance limits those that cost a point apiece,
// and this is how many more the charge has.
fn Charge.unpaid_fields(self) -> Size { max(cost.field_count(@plan) - @cost, 0) }

// An allowance whose open charges have this many unpaid fields can't open another.
pub const unpaid_field_limit = 100_000

pub data ChargeIndexes {
  expiry: store.Due,
  unpaid_fields: store.Index<Text>,  // by allowance id
  repeat_key: store.Index<Text>,
}

pub ChargeIndexes is store.Indexes<(Text, Text), Charge> {
  fn add_keys(edit self, _key: (Text, Text), charge: Charge) {
    @expiry.add(charge.expires_at)
    unpaid = charge.unpaid_fields()
    if unpaid > 0 { @unpaid_fields.add_amount(charge.allowance_id, unpaid) }
    if charge.repeat is some(repeat) { @repeat_key.add(repeat.key) }
  }
}

pub type State {
  pub schemas: store.Table<Text, Schema> = store.Table(),
  pub allowances: store.Table<Text, Allowance> = store.Table(),  // by caller
  // by caller and id
  pub charges: store.Table<(Text, Text), Charge, store.InMemory, ChargeIndexes> = store.Table(),
}

pub State is store.Tables

pub const database = saved_state.Database<State>.new()

// What the query costs with every page full, or its schema's minimum charge if that's more. It's
// none unless the query matches a saved schema.
pub spec fn State.quote(self, query: Query) -> Int? {
  schema = try @schemas.row(query.schema)
  if query.matches(schema) { max(query.full_cost(schema), schema.minimum_charge) } else { none }
}

// Whether `plan` has just the query's fields, page sizes and marks, with the costs of its saved
// schema.
pub spec fn State.is_plan_of(self, query: Query, plan: [Branch]) -> Bool {
  @schemas.row(query.schema) is some(schema)
    and query.matches(schema)
    and query.has_plan(schema, plan)
}

pub proof fn State.plan_has_quote(self, query: Query, plan: [Branch]) {
  require @is_plan_of(query, plan)

  claim @quote(query) is some(quote) and quote == max(worst_total(plan), @minimum_charge(query))

  if @schemas.row(query.schema) is some(schema) { plan_has_full_cost(query, schema, plan) }
}

pub fn State.plan(self, query: Query) -> List<Branch> {
  claim succeeds == (@quote(query) is not none)
  claim if succeeds { @is_plan_of(query, result) }
  claim if succeeds {
    @quote(query) == some(max(worst_total(result), @minimum_charge(query)))
  } by {
    @plan_has_quote(query, result)
  }

  branches = @schemas.read(query.schema, schema => query.plan(schema))
  branches else fail problem.at("schema", "unknown_schema", "hasn't been saved")
}

// The query's schema has to be saved, as it is if the query has a plan.
pub fn State.minimum_charge(self, query: Query) -> UnitCost {
  require @schemas.has(query.schema)

  claim @schemas.row(query.schema) is some(schema) and result == schema.minimum_charge

  @schemas.read(query.schema, schema => schema.minimum_charge) else panic("it's saved")
}

pub fn State.allowance_of(self, caller: Str) -> Allowance {
  @allowances.get(caller)
    else fail error.new(404, "that caller has no allowance", code: "unknown_caller")
}

// The total for all of this allowance's open charges.
pub fn State.unpaid_fields(self, allowance_id: Text) -> Size {
  @charges.sum_by(it => it.unpaid_fields, allowance_id)
}

pub State is saved_state.Stored {
  fn rules(before: State, after: State, edit tx: Tx) {
    State { schemas, allowances, charges } = after
    is_operator = tx.role >= operator_role

    same_prices = schemas.all_changes(before.schemas, (_, was, now) => was == now)
    kept_prices = tx.keeps_rule("only an operator changes prices", is_operator or same_prices)
    proved require kept_prices

    // Pricing a request panics if it reaches a type that's missing.
    are_complete = schemas.all_changes(before.schemas, (_, _, now) => now?.is_complete() else true)
    kept_complete = tx.keeps_rule("a schema declares every type that it uses", are_complete)
    proved require kept_complete

    same_limits =
      allowances.all_changes(before.allowances, (_, was, now) => was?.limits == now?.limits)
    kept_limits = tx.keeps_rule("only an operator changes limits", is_operator or same_limits)
    proved require kept_limits

    charges_are_fixed =
      charges.all_changes(before.charges, (_, was, now) => was is none or now is none or was == now)
    kept_fixed = tx.keeps_rule("an open charge is never edited", charges_are_fixed)
    proved require kept_fixed

    is_paid_for = charges.all_changes(before.charges, ((caller, _), was, now) => {
      (none, some(charge)) = (was, now) else return true
      had = before.allowances.get(caller) else return false
      has = allowances.get(caller) else return false
      charge.allowance_id == has.id
        and parts_gained(had, has, tx.now) == -charge.cost * parts_per_point
    })

    kept_paid = tx.keeps_rule("a new charge is taken from its caller's allowance", is_paid_for)
    proved require kept_paid

    under_unpaid_limit = charges.all_changes(before.charges, (_, was, now) => {
      (none, some(charge)) = (was, now) else return true
      before.unpaid_fields(charge.allowance_id) < unpaid_field_limit
    })

    kept_unpaid_limit =
      tx.keeps_rule("no charge is opened at the limit on unpaid fields", under_unpaid_limit)
    proved require kept_unpaid_limit

    no_free_points = allowances.all_changes(before.allowances, (caller, was, now) => {
      (some(had), some(has)) = (was, now) else return true
      released = -after.added_to_charges(before, had, tx.now)
      parts_gained(had, has, tx.now) <= released * parts_per_point
        and after.changed_charges_belong_to(before, caller, had)
    })

    kept_no_gain = tx.keeps_rule(
      "points only come from refills, and from the caller's own charges",
      no_free_points,
    )
    proved require kept_no_gain

    keeps_minimum = charges.all_changes(before.charges, ((caller, _), was, now) => {
      (some(closed), none) = (was, now) else return true
      had = before.allowances.get(caller) else return true
      has = allowances.get(caller) else return true
      parts_gained(had, has, tx.now) <= (closed.cost - closed.minimum) * parts_per_point
    })

    kept_minimum = tx.keeps_rule("a minimum charge is never refunded", keeps_minimum)
    proved require kept_minimum

    no_lost_points = allowances.all_changes(before.allowances, (_, was, now) => {
      (some(had), some(has)) = (was, now) else return true
      charged = max(after.added_to_charges(before, had, tx.now), 0)
      has.id == had.id  // Another id would forfeit the refunds of its open charges.
        and (has.at(tx.now).available() == has.limits.ceiling
          or parts_gained(had, has, tx.now) >= -charged * parts_per_point)
    })

    kept_no_loss = tx.keeps_rule("points only go to charges, or to a lower ceiling", no_lost_points)
    proved require kept_no_loss

    // The rules above only compare balances at this moment.
    keeps_refilling =
      allowances.all_changes(before.allowances, (_, _, now) => (now?.as_of else tx.now) <= tx.now)
    kept_refilling = tx.keeps_rule("a refill is never put off", keeps_refilling)
    proved require kept_refilling
  }
}

// What a change added to an allowance, apart from its refill.
fn parts_gained(had: Allowance, has: Allowance, now: Moment) -> Int {
  has.at(now).parts - had.at(now).parts
}

// How much a change added to the charges that could still be refunded to this allowance.
fn State.added_to_charges(self, before: State, allowance: Allowance, now: Moment) -> i128 {
  @charges.total_change(before.charges, charge => {
    if charge.allowance_id == allowance.id and now < charge.expires_at { charge.cost } else { 0 }
  })
}

// A total can't see its rows' keys, so `added_to_charges` goes by the allowance's id. This makes
// sure that it counted nobody else's charges, even if two allowances had the same id.
fn State.changed_charges_belong_to(self, before: State, caller: Str, allowance: Allowance) -> Bool {
  @charges.all_changes(before.charges, ((owner, _), was, now) => {
    owner == caller or (was else now)?.allowance_id != some(allowance.id)
  })
}
