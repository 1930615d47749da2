// Finds where the cost of a request comes from.
import big
import ./cost { Branch, Price, priceless, worst_cost }
import ./problem

// A field, and how much of the request's cost is for it and all that's below it.
pub data Share { path: Text, price: Price }

// Whether `shares` follows the costliest of `siblings` down, and stops only where all are free.
// Each of them is fetched up to `fetches` times.
pub spec fn is_branch(shares: [Share], siblings: [Branch], parent: Str, fetches: Int) -> Bool {
  top = shares.first() else return every sibling in siblings { fetches * worst_cost(sibling) == 0 }
  any at, costliest in siblings {
    is_costliest(siblings, at)
      and top.path == problem.path_to(parent, costliest.key)
      and 0 < top.price
      and top.price == min(fetches * worst_cost(costliest), priceless)
      and is_branch(
        shares[1..],
        costliest.children,
        top.path,
        min(fetches * costliest.page_size, priceless),
      )
  }
}

// The first of them wins a tie.
spec fn is_costliest(siblings: [Branch], at: Int) -> Bool {
  chosen = siblings.get(at) else return false
  most = worst_cost(chosen)
  every i, other in siblings {
    if i < at { worst_cost(other) < most } else { worst_cost(other) <= most }
  }
}

// Starts at the top of the request, and follows the costliest field at each level, for as long as
// that costs anything.
pub fn branch(plan: [Branch]) -> List<Share> {
  claim is_branch(result, plan, "", 1)

  follow(plan, "", 1)
}

// Each of `siblings` is fetched up to `fetches` times in the whole request.
fn follow(siblings: [Branch], parent: Str, fetches: Price) -> List<Share> {
  claim is_branch(result, siblings, parent, fetches)

  costliest = siblings[find_costliest(siblings) else return []]
  price = times(fetches, cost.price(costliest))
  if price == 0 { return [] }

  path = problem.path_to(parent, costliest.key)
  below = follow(costliest.children, path, times(fetches, costliest.page_size))
  [Share { path, price }] + below
}

fn find_costliest(siblings: [Branch]) -> Int? {
  claim (result is none) == siblings.is_empty()
  claim if result is some(at) { is_costliest(siblings, at) }

  var costliest: Int? = none, most = big.Integer.from_int(-1)
  for at, sibling in siblings {
    invariant match costliest {
      some(found) =>
        is_costliest(siblings[..at], found) and most.value() == worst_cost(siblings[found])
      none => at == 0 and most.value() < 0
    }

    exact = exact_cost(sibling)
    if exact.compare(most) > 0 {
      costliest = at
      most = exact
    }
  }

  costliest
}

// Prices stop at `priceless`, so they can't tell which of two such branches costs more.
fn exact_cost(branch: Branch) -> big.Integer {
  claim result.value() == worst_cost(branch)

  var per_record = big.Integer.from_int(branch.record_cost)
  for child in branch.children { per_record = per_record.add(exact_cost(child)) }

  per_record.mul_int(branch.page_size).add_int(branch.fetch_cost)
}

fn times(a: Price, b: Price) -> Price {
  claim result == min(a * b, priceless)

  Int(min(i128(a) * i128(b), i128(priceless)))
}
