// Finds the optional fields that a request can keep within a budget.
import ./cost { Branch, Points, Price, limited_total, priceless }

// Whether `version` is `original`, in order, with at most its optional fields left out and its
// pages made smaller.
pub spec fn is_version(version: [Branch], original: [Branch]) -> Bool {
  last = original.last() else return version.is_empty()
  earlier = original[..original.size - 1]
  if last.is_optional and is_version(version, earlier) { return true }
  version.last() is some(kept)
    and is_version_branch(kept, last)
    and is_version(version[..version.size - 1], earlier)
}

pub spec fn is_version_branch(version: Branch, original: Branch) -> Bool {
  cost.is_same_field(version, original)
    and version.page_size <= original.page_size
    and is_version(version.children, original.children)
}

// The cost of one fetch, with just the required fields below it, and every list at its least page.
pub spec fn bare_cost(branch: Branch) -> Int {
  claim result >= 0

  below = branch.children.sum(child => if child.is_optional { 0 } else { bare_cost(child) })
  branch.fetch_cost + branch.min_page_size * (branch.record_cost + below)
}

pub spec fn required_total(branches: [Branch]) -> Int {
  branches.sum(branch => if branch.is_optional { 0 } else { bare_cost(branch) })
}

// Whether `budget` pays for the required fields, and for one field even if none is required.
pub spec fn is_enough(budget: Int, plan: [Branch]) -> Bool {
  required_total(plan) <= budget and any branch in plan { bare_cost(branch) <= budget }
}

// What the cheapest version's fields cost, without the minimum charge. If any field is required, no
// version costs less than those together.
pub fn least_fields_price(plan: [Branch]) -> Price {
  claim is_least_fields_price(result, plan)

  var cheapest: Price = priceless
  for branch in plan { cheapest = min(cheapest, bare_price(branch)) }

  max(required_price(plan), cheapest)
}

pub spec fn is_least_fields_price(price: Price, plan: [Branch]) -> Bool {
  not is_enough(price - 1, plan) and (price == priceless or is_enough(price, plan))
}

fn bare_price(branch: Branch) -> Price {
  claim result == min(bare_cost(branch), priceless)

  per_record = branch.record_cost + required_price(branch.children)
  min(branch.fetch_cost + branch.min_page_size * per_record, priceless)
}

fn required_price(branches: [Branch]) -> Price {
  claim result == min(required_total(branches), priceless)

  var total: Price = 0
  for branch in branches {
    if not branch.is_optional { total = min(total + bare_price(branch), priceless) }
  }

  total
}

// Leaves out each optional field that can't be paid for, even at the least pages, on top of the
// required ones and those kept before it. Returns none if no version is affordable.
pub fn to_fit(plan: [Branch], budget: Points) -> List<Branch>? {
  claim (result is not none) == is_enough(budget, plan)
  claim if result is some(kept) {
    limited_total(kept, 1) <= budget and is_version(kept, plan) and kept.size > 0
  }

  var spare: Points = try Points.of(budget - required_price(plan))
  kept = keep_affordable(plan, edit spare)
  if kept.is_empty() { none } else { kept }
}

// The required fields are already paid for. Each optional one is kept if `spare` pays for it.
fn keep_affordable(branches: [Branch], edit spare: Points) -> List<Branch> {
  claim limited_total(result, 1) + spare == required_total(branches) + old spare
  claim spare <= old spare and is_version(result, branches)
  claim result.is_empty()
    == every branch in branches { branch.is_optional and bare_cost(branch) > old spare }

  var kept = List<Branch>()
  for branch in branches {
    if branch.is_optional { spare = Points.of(spare - bare_price(branch)) else continue }

    // What's kept below it is paid for once for each record.
    per_record = spare / branch.min_page_size
    var left: Points = per_record
    kept.push(branch.cut_to(branch.page_size, keep_affordable(branch.children, edit left)))
    spare -= (per_record - left) * branch.min_page_size
  }

  kept
}
