// The worst-case cost of a request.
import ./schema { Name, PageSize, UnitCost }

pub const max_points = 1_000_000_000_000

// An amount that an allowance could hold.
pub type Points = Int where 0 <= it <= max_points

// Nested pages multiply, so a short request can cost more than any integer holds. Every cost over
// max_points has this one price, which no allowance can pay.
pub const priceless = max_points + 1

pub type Price = Int where 0 <= it <= priceless

// One field of a request, with the costs that its schema gave it. Each time that it's fetched, it
// returns up to `page_size` records, and its `children` are fetched once for each of those. A field
// that isn't a list has a page size of 1, and a plain value has no record cost.
pub data Branch {
  key: Name,
  fetch_cost: UnitCost,
  record_cost: UnitCost,
  page_size: PageSize,
  children: List<Branch>,
}

// The cost of one fetch, if every page comes back full.
pub spec fn worst_cost(branch: Branch) -> Int {
  claim result >= 0

  per_record = branch.record_cost + branch.children.sum(child => worst_cost(child))
  branch.fetch_cost + branch.page_size * per_record
}

pub spec fn worst_total(branches: [Branch]) -> Int { branches.sum(branch => worst_cost(branch)) }

pub fn price(branch: Branch) -> Price {
  claim result == min(worst_cost(branch), priceless)

  per_record = branch.record_cost + total_price(branch.children)
  min(branch.fetch_cost + branch.page_size * per_record, priceless)
}

pub fn total_price(branches: [Branch]) -> Price {
  claim result == min(worst_total(branches), priceless)

  var total: Price = 0
  for done, branch in branches {
    invariant total == min(worst_total(branches[..done]), priceless)

    total = min(total + price(branch), priceless)
  }

  total
}
