// The stored data, and the rules that every change to it has to pass.
import server/saved_state { Tx }
import server/store
import ./access { operator_role }
import ./cost { Branch }
import ./problem
import ./query { Query }
import ./schema { Schema }

pub type State { pub schemas: store.Table<Text, Schema> = store.Table() }
pub State is store.Tables

pub const database = saved_state.Database<State>.new()

pub fn State.plan(self, query: Query) -> List<Branch> {
  branches = @schemas.read(query.schema, schema => query.plan(schema))
  branches else fail problem.at("schema", "unknown_schema", "hasn't been saved")
}

pub State is saved_state.Stored {
  fn rules(before: State, after: State, edit tx: Tx) {
    State { schemas } = after
    is_operator = tx.role >= operator_role

    same_prices = schemas.all_changes(before.schemas, (_, was, now) => was == now)
    tx.guard_rule("only an operator changes prices", is_operator or same_prices)
  }
}
