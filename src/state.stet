// The stored data, and the rules that every change to it has to pass.
import error
import server/saved_state { Tx }
import server/store
import ./access { operator_role }
import ./allowance { Allowance }
import ./cost { Branch, Points, total_price }
import ./problem
import ./query { Query }
import ./schema { Schema }

// Whoever a gateway makes a request for, under whatever name it knows them by.
pub type CallerId = Text where 1 <= it.size <= 256

// A charge that hasn't been settled. It keeps its plan, so a later change of prices can't alter it.
pub data Charge { allowance_id: Text, cost: Points, plan: List<Branch>, expires_at: Moment }
  where cost == total_price(plan)

pub data ChargeIndexes { expiry: store.Due }

pub ChargeIndexes is store.Indexes<(Text, Text), Charge> {
  fn add_keys(edit self, _key: (Text, Text), charge: Charge) { @expiry.add(charge.expires_at) }
}

pub type State {
  pub schemas: store.Table<Text, Schema> = store.Table(),
  pub allowances: store.Table<Text, Allowance> = store.Table(),  // by caller
  // by caller and id
  pub charges: store.Table<(Text, Text), Charge, store.InMemory, ChargeIndexes> = store.Table(),
}

pub State is store.Tables

pub const database = saved_state.Database<State>.new()

pub fn State.plan(self, query: Query) -> List<Branch> {
  branches = @schemas.read(query.schema, schema => query.plan(schema))
  branches else fail problem.at("schema", "unknown_schema", "hasn't been saved")
}

pub fn State.allowance_of(self, caller: Str) -> Allowance {
  @allowances.get(caller)
    else fail error.new(404, "that caller has no allowance", code: "unknown_caller")
}

pub State is saved_state.Stored {
  fn rules(before: State, after: State, edit tx: Tx) {
    State { schemas, allowances, charges } = after
    is_operator = tx.role >= operator_role

    same_prices = schemas.all_changes(before.schemas, (_, was, now) => was == now)
    tx.guard_rule("only an operator changes prices", is_operator or same_prices)

    same_limits =
      allowances.all_changes(before.allowances, (_, was, now) => was?.limits == now?.limits)
    tx.guard_rule("only an operator changes limits", is_operator or same_limits)

    charges_are_fixed =
      charges.all_changes(before.charges, (_, was, now) => was is none or now is none or was == now)
    tx.guard_rule("an open charge is never edited", charges_are_fixed)

    is_paid_for = charges.all_changes(before.charges, ((caller, _), was, now) => {
      charge = now else return true
      was is not none or after.points_gained(before, caller, tx.now) == some(-charge.cost)
    })

    tx.guard_rule("a new charge is taken from its caller's allowance", is_paid_for)

    released = max(-charges.total_change(before.charges, charge => charge.cost), 0)
    no_free_points = allowances.all_changes(before.allowances, (caller, _, _) => {
      gained = after.points_gained(before, caller, tx.now) else return true
      gained <= released
    })

    tx.guard_rule("points only come from refills, and from charges that close", no_free_points)
  }
}

// What a change added to an allowance, apart from its refill. It's none if the allowance is new or
// has gone.
fn State.points_gained(self, before: State, caller: Str, now: Moment) -> Int? {
  had = try before.allowances.get(caller)
  has = try @allowances.get(caller)
  has.at(now).available() - had.at(now).available()
}
