// Finds the version of a request that fits a budget.
part proofs/shrink

import ./cost { Branch, Points, limited_cost, limited_total, worst_cost, worst_total }
import ./prune { is_enough, is_version }
import ./schema { PageSize, max_page_size }

// Whether the two differ only by `smaller` having smaller pages.
spec fn is_shrunk(smaller: [Branch], original: [Branch]) -> Bool {
  smaller.size == original.size
    and every i in 0..original.size { is_shrunk_branch(smaller[i], original[i]) }
}

spec fn is_shrunk_branch(smaller: Branch, original: Branch) -> Bool {
  cost.is_same_field(smaller, original)
    and smaller.page_size <= original.page_size
    and is_shrunk(smaller.children, original.children)
}

// First chooses the fields to keep. The largest pages are then cut first, down to one limit for
// them all, so that no list is starved for the sake of another. What's left of the budget goes to
// the lists in the order they're written. Returns none only if no version is affordable.
pub fn to_fit(plan: [Branch], budget: Points) -> List<Branch>? {
  claim (result is not none) == is_enough(budget, plan)
  claim if result is some(smaller) {
    worst_total(smaller) <= budget and is_version(smaller, plan) and smaller.size > 0
  }

  kept = try prune.to_fit(plan, budget)
  smaller = share_out(kept, largest_limit(kept, budget), budget)
  proof shrunk_is_version(smaller, kept, plan)
  smaller
}

fn largest_limit(plan: [Branch], budget: Points) -> PageSize {
  require cost.total_price(plan, 1) <= budget

  claim limited_total(plan, result) <= budget

  var low: PageSize = 1, high: PageSize = max_page_size
  while low < high {
    // Only a limit that's known to fit is ever kept.
    invariant limited_total(plan, low) <= budget

    middle = (low + high + 1) / 2
    if cost.total_price(plan, middle) <= budget { low = middle } else { high = middle - 1 }
  }

  low
}

// Sets aside what each branch costs at `limit`, and lets each in turn use what's spare.
fn share_out(branches: [Branch], limit: PageSize, budget: Points) -> List<Branch> {
  proved require limited_total(branches, limit) <= budget
  claim worst_total(result) <= budget and is_shrunk(result, branches)

  var fitted = List<Branch>(), spare = budget - cost.total_price(branches, limit)
  for done, branch in branches {
    invariant spare >= 0
      and worst_total(fitted) + limited_total(branches[done..], limit) + spare == budget

    share = cost.price(branch, limit) + spare
    smaller = fill(branch, limit, share)
    spare = share - cost.price(smaller)
    fitted.push(smaller)
  }

  fitted
}

// Takes the largest page that leaves enough for its children at `limit`.
fn fill(branch: Branch, limit: PageSize, budget: Points) -> Branch {
  proved require limited_cost(branch, limit) <= budget
  claim worst_cost(result) <= budget and is_shrunk_branch(result, branch)

  for_records = budget - branch.fetch_cost
  per_record = branch.record_cost + cost.total_price(branch.children, limit)
  page_size = if per_record == 0 {
    branch.page_size
  } else {
    min(branch.page_size, for_records / per_record)
  }

  children = share_out(branch.children, limit, for_records / page_size - branch.record_cost)
  branch.cut_to(page_size, children)
}
