import ./samples { circular_query, orders_query, shop_plan, shop_query }

// Each page size in a plan, with a parent before its children.
fn page_sizes(plan: [Branch]) -> List<Int> {
  var sizes = List<Int>()
  for branch in plan {
    sizes.push(branch.page_size)
    sizes.append(page_sizes(branch.children))
  }

  sizes
}

fn fitted(query: Str, budget: Points) -> List<Int> {
  page_sizes(to_fit(shop_plan(query), budget) else return [])
}

test "the largest pages are cut first, and the outermost gets what's left" {
  // The 1s are the fields `name` and `sku`.
  expect fitted(orders_query(100, 50, 20), 1_332) == [10, 1, 10, 10, 1]
  expect fitted(orders_query(100, 50, 20), 1_500) == [11, 1, 10, 10, 1]
  expect fitted(orders_query(100, 2, 3), 302) == [20, 1, 2, 3, 1]
}

test "there's no suggestion only if pages of one are too costly" {
  expect fitted(orders_query(100, 50, 20), 9) == [1, 1, 1, 1, 1]
  expect fitted(orders_query(100, 50, 20), 8) == []
}

test "a cheap list takes up what a costly one can't use" {
  query =
    shop_query(`{"customers":{"page_size":50,"fields":{"credit":{}}},"tags":{"page_size":50}}`)
  expect fitted(query, 78) == [10, 1, 15]
}

test "a request that's too costly to count can still be made to fit" {
  smaller = to_fit(shop_plan(circular_query(15)), 1_000_000) else panic("pages of one fit")
  expect 500_000 < cost.total_price(smaller) <= 1_000_000
}

// Adds one to the page size that's `skip` places into `page_sizes(plan)`.
fn enlarge(edit plan: List<Branch>, edit skip: Int) {
  for edit branch in plan {
    if skip == 0 { branch.page_size += 1 }
    skip -= 1
    enlarge(edit branch.children, edit skip)
  }
}

test "no page of a suggestion could be any larger" (shape: samples.Shape, budget: u16) {
  plan = samples.plan_of(shape)
  smaller = to_fit(plan, budget) else return
  wanted = page_sizes(plan)
  for at, size in page_sizes(smaller) {
    if size == wanted[at] { continue }
    var larger = copy smaller, skip = at
    enlarge(edit larger, edit skip)
    expect cost.total_price(larger) > budget
  }
}
