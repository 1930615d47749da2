// The worst-case cost of a request.
import ./schema { Name, PageSize, UnitCost, max_page_size }

pub const max_points = 1_000_000_000_000

// An amount that an allowance could hold.
pub type Points = Int where 0 <= it <= max_points

// Nested pages multiply, so a short request can cost more than any integer holds. Every cost over
// max_points has this one price, which no allowance can pay.
pub const priceless = max_points + 1

pub type Price = Int where 0 <= it <= priceless

// One field of a request, with the costs that its schema gave it. Each time that it's fetched, it
// returns up to `page_size` records, and its `children` are fetched once for each of those. A field
// that isn't a list has a page size of 1, and a plain value has no record cost. The last two
// fields say what may be cut, and make no difference to a quote.
pub data Branch {
  key: Name,
  fetch_cost: UnitCost,
  record_cost: UnitCost,
  page_size: PageSize,
  children: List<Branch>,
  min_page_size: PageSize = 1,
  is_optional: Bool = false,
} where min_page_size <= page_size

pub fn Branch.cut_to(self, page_size: PageSize, take children: List<Branch>) -> Branch {
  Branch {
    key: @key,
    fetch_cost: @fetch_cost,
    record_cost: @record_cost,
    page_size,
    children,
    min_page_size: @min_page_size,
    is_optional: @is_optional,
  }
}

// Whether the two differ at most in their page sizes and their children.
pub spec fn is_same_field(a: Branch, b: Branch) -> Bool {
  (a.key, a.fetch_cost, a.record_cost) == (b.key, b.fetch_cost, b.record_cost)
    and (a.min_page_size, a.is_optional) == (b.min_page_size, b.is_optional)
}

// The cost of one fetch, if every page comes back full. Pages larger than `limit` are cut to it, or
// as near as their least pages allow.
pub spec fn limited_cost(branch: Branch, limit: PageSize) -> Int {
  claim result >= 0

  per_record = branch.record_cost + branch.children.sum(child => limited_cost(child, limit))
  branch.fetch_cost + min(branch.page_size, max(limit, branch.min_page_size)) * per_record
}

pub spec fn limited_total(branches: [Branch], limit: PageSize) -> Int {
  branches.sum(branch => limited_cost(branch, limit))
}

// The same with the pages as they were asked for, since none is larger than max_page_size.
pub spec fn worst_cost(branch: Branch) -> Int { limited_cost(branch, max_page_size) }
pub spec fn worst_total(branches: [Branch]) -> Int { limited_total(branches, max_page_size) }

pub fn price(branch: Branch, limit: PageSize = max_page_size) -> Price {
  claim result == min(limited_cost(branch, limit), priceless)

  per_record = branch.record_cost + total_price(branch.children, limit)
  records = min(branch.page_size, max(limit, branch.min_page_size))
  min(branch.fetch_cost + records * per_record, priceless)
}

pub fn total_price(branches: [Branch], limit: PageSize = max_page_size) -> Price {
  claim result == min(limited_total(branches, limit), priceless)

  var total: Price = 0
  for branch in branches { total = min(total + price(branch, limit), priceless) }

  total
}

// What a request is charged. The minimum is for all of it, and isn't added on.
pub fn quote(plan: [Branch], minimum: UnitCost) -> Price {
  claim result == min(max(worst_total(plan), minimum), priceless)

  max(total_price(plan), minimum)
}

// The number of fields in a plan, at every level.
pub fn field_count(branches: [Branch]) -> Size {
  branches.sum(branch => 1 + field_count(branch.children))
}
