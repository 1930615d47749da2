// The actual cost of a request, from the counts of what came back.
import json { Json }
import ./cost { Branch, Points, max_points, worst_cost, worst_total }
import ./problem
import ./schema { Name }

type Count = Int where 0 <= it <= 1_000_000_000_000

// `count` is how many records a field returned in the whole result, over all of its parents.
pub data Counted is Json { count: Count, fields: Map<Name, Counted> = Map() }

// What these siblings cost, if each was fetched `fetches` times.
pub spec fn actual_total(branches: [Branch], fetches: Int, counts: Map<Name, Counted>) -> Int {
  branches.sum(branch => actual_cost(branch, fetches, counts))
}

// A field that wasn't counted is taken to have come back full, so silence never earns a refund.
spec fn actual_cost(branch: Branch, fetches: Int, counts: Map<Name, Counted>) -> Int {
  counted = counts.get(branch.key) else return fetches * worst_cost(branch)
  fetches * branch.fetch_cost
    + counted.count * branch.record_cost
    + branch.children.sum(child => actual_cost(child, counted.count, counted.fields))
}

// Whether the counts are of fields that were asked for, and fit in their pages.
pub spec fn respects_pages(branches: [Branch], fetches: Int, counts: Map<Name, Counted>) -> Bool {
  (every key, _ in counts { branches.any(branch => branch.key == key) })
    and every branch in branches { respects_page(branch, fetches, counts) }
}

spec fn respects_page(branch: Branch, fetches: Int, counts: Map<Name, Counted>) -> Bool {
  counted = counts.get(branch.key) else return true
  counted.count <= fetches * branch.page_size
    and respects_pages(branch.children, counted.count, counted.fields)
}

pub proof fn quote_covers_actual_cost(
  branches: [Branch],
  fetches: Int,
  counts: Map<Name, Counted>,
) {
  require fetches >= 0, respects_pages(branches, fetches, counts)

  claim 0 <= actual_total(branches, fetches, counts) <= fetches * worst_total(branches)

  prove every branch in branches {
    0 <= actual_cost(branch, fetches, counts) <= fetches * worst_cost(branch)
  } by {
    if counts.get(branch.key) is some(counted) {
      quote_covers_actual_cost(branch.children, counted.count, counted.fields)
      per_record = branch.record_cost + worst_total(branch.children)
      prove counted.count * per_record <= fetches * branch.page_size * per_record
    }
  }

  sum_scaled(
    branches,
    fetches,
    branch => worst_cost(branch),
    branch => fetches * worst_cost(branch),
  )
}

// Returns what a request cost in the end. Fails if it couldn't have had these counts.
pub fn used(plan: [Branch], counts: Map<Name, Counted>) -> Points {
  require cost.total_price(plan) <= max_points

  claim succeeds == respects_pages(plan, 1, counts)
  claim if succeeds {
    result == actual_total(plan, 1, counts) and result <= worst_total(plan)
  }

  check(plan, 1, counts, "")
  proof quote_covers_actual_cost(plan, 1, counts)
  add_up(plan, 1, counts)
}

fn check(branches: [Branch], fetches: Count, counts: Map<Name, Counted>, parent: Str) {
  claim succeeds == respects_pages(branches, fetches, counts)

  asked_for = Set.of(branches.map(branch => copy branch.key))
  for key, _ in counts {
    if not asked_for.has(key) {
      fail problem.at(problem.path_to(parent, key), "not_requested", "wasn't in the request")
    }
  }

  for branch in branches {
    counted = counts.get(branch.key) else continue
    path = problem.path_to(parent, branch.key)
    most = fetches * branch.page_size
    if counted.count > most {
      fail problem.at(path, "over_page_size", "can have at most {most} records")
    }

    check(branch.children, counted.count, counted.fields, path)
  }
}

fn add_up(branches: [Branch], fetches: Count, counts: Map<Name, Counted>) -> Int {
  proved require worst_total(branches) <= max_points
  claim result == actual_total(branches, fetches, counts)

  var total = 0
  for branch in branches {
    total += match counts.get(branch.key) {
      none => fetches * cost.price(branch)
      some(counted) => fetches * branch.fetch_cost
        + counted.count * branch.record_cost
        + add_up(branch.children, counted.count, counted.fields)
    }
  }

  total
}
