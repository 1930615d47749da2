// The stored data, and the rules that every change to it has to pass.
import error
import server/saved_state { Tx }
import server/store
import ./access { operator_role }
import ./allowance { Allowance }
import ./cost { Branch, Points, total_price }
import ./problem
import ./query { Query }
import ./schema { Schema }

// Whoever a gateway makes a request for, under whatever name it knows them by.
pub type CallerId = Text where 1 <= it.size <= 256

// A charge that hasn't been settled. It keeps its plan, so a later change of prices can't alter it.
pub data Charge { cost: Points, plan: List<Branch>, expires_at: Moment }
  where cost == total_price(plan)

pub data ChargeIndexes { expiry: store.Due }

pub ChargeIndexes is store.Indexes<(Text, Text), Charge> {
  fn add_keys(edit self, _key: (Text, Text), charge: Charge) { @expiry.add(charge.expires_at) }
}

pub type State {
  pub schemas: store.Table<Text, Schema> = store.Table(),
  pub allowances: store.Table<Text, Allowance> = store.Table(),  // by caller
  // by caller and id
  pub charges: store.Table<(Text, Text), Charge, store.InMemory, ChargeIndexes> = store.Table(),
}

pub State is store.Tables

pub const database = saved_state.Database<State>.new()

pub fn State.plan(self, query: Query) -> List<Branch> {
  branches = @schemas.read(query.schema, schema => query.plan(schema))
  branches else fail problem.at("schema", "unknown_schema", "hasn't been saved")
}

pub fn State.allowance_of(self, caller: Str) -> Allowance {
  @allowances.get(caller)
    else fail error.new(404, "that caller has no allowance", code: "unknown_caller")
}

pub State is saved_state.Stored {
  fn rules(before: State, after: State, edit tx: Tx) {
    State { schemas, allowances, charges: _ } = after
    is_operator = tx.role >= operator_role

    same_prices = schemas.all_changes(before.schemas, (_, was, now) => was == now)
    tx.guard_rule("only an operator changes prices", is_operator or same_prices)

    same_limits =
      allowances.all_changes(before.allowances, (_, was, now) => was?.limits == now?.limits)
    tx.guard_rule("only an operator changes limits", is_operator or same_limits)
  }
}
