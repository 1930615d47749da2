// Finds where the cost of a request comes from.
import ./cost { Branch, Price, priceless, worst_cost }
import ./problem

// A field, and how much of the request's cost is for it and all that's below it.
pub data Share { path: Text, price: Price }

// Starts at the top of the request, and follows the costliest field at each level, for as long as
// that costs anything.
pub fn branch(plan: [Branch]) -> List<Share> { follow(plan, "", 1) }

// Each of `siblings` is fetched up to `fetches` times in the whole request.
fn follow(siblings: [Branch], parent: Str, fetches: Price) -> List<Share> {
  costliest = siblings[find_costliest(siblings) else return []]
  price = times(fetches, cost.price(costliest))
  if price == 0 { return [] }

  path = problem.path_to(parent, costliest.key)
  below = follow(costliest.children, path, times(fetches, costliest.page_size))
  [Share { path, price }] + below
}

// The first of them wins a tie.
fn find_costliest(siblings: [Branch]) -> Int? {
  claim (result is none) == siblings.is_empty()
  claim if result is some(at) {
    every other in siblings {
      min(worst_cost(other), priceless) <= worst_cost(siblings[at])
    }
  }

  siblings.map(sibling => cost.price(sibling)).find_max_by(price => price)
}

fn times(a: Price, b: Price) -> Price {
  claim result == min(a * b, priceless)

  Int(min(i128(a) * i128(b), i128(priceless)))
}
