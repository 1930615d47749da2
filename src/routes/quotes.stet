// The route by which a gateway has a request priced, without charging anyone.
import json { Json }
import server/http { Request }
import server/verbs { Verbs }
import ../access { Gateway }
import ../cost { Branch, Points }
import ../costliest
import ../query { Query }
import ../state { State, database }
import ./shown_costs { FieldCost, field_costs, shows_branch, shows_cost }

pub fn add_routes(edit router: http.Router<Text>) { router.read("POST /quotes", give_quote) }

data Quote { cost: Points?, costliest_branch: List<FieldCost> }
Quote is Json { writes_null = true }

fn give_quote(_: Gateway, request: Request, query: Query) -> Quote {
  database.read(request, state => quote_for(state, query))
}

fn quote_for(state: State, query: Query) -> Quote {
  claim succeeds == (state.quote(query) is not none)
  claim if succeeds {
    state.quote(query) is some(quoted) and shows_cost(result.cost, quoted)
  }

  claim if succeeds {
    any plan: List<Branch> {
      state.is_plan_of(query, plan)
        and shows_branch(result.costliest_branch, costliest.branch(plan))
    }
  }

  plan = state.plan(query)
  Quote {
    cost: Points.of(cost.quote(plan, state.minimum_charge(query))),
    costliest_branch: field_costs(costliest.branch(plan)),
  }
}
