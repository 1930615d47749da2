// The permitted versions of a query, and how one is made from a plan that has been cut.
part of query

// Whether it's a permitted version of `original`. It differs only by leaving out optional fields,
// and by pages that are smaller, but not below their least.
pub spec fn Query.is_version_of(self, original: Query) -> Bool {
  @schema == original.schema
    and @fields.size > 0
    and are_versions(@fields.entry_list(), original.fields.entry_list(), promised_depth)
}

// The last field of `original` is either optional and left out, or is the last of `version`.
// `levels` is how deep they may go, as in `matches`.
spec fn are_versions(
  version: [MapEntry<Name, Selection>],
  original: [MapEntry<Name, Selection>],
  levels: Int,
) -> Bool {
  decreases (max(levels, 0), original.size)

  last = original.last() else return version.is_empty()
  earlier = original[..original.size - 1]
  if last.value.is_optional() and are_versions(version, earlier, levels) { return true }
  version.last() is some(kept)
    and kept.key == last.key
    and kept.value.is_version_of(last.value, levels)
    and are_versions(version[..version.size - 1], earlier, levels)
}

spec fn Selection.is_version_of(self, original: Selection, levels: Int) -> Bool {
  decreases (max(levels, 0), 0)

  levels >= 1
    and @field == original.field
    and (@min_page_size, @optional) == (original.min_page_size, original.optional)
    and (@page_size is none) == (original.page_size is none)
    and @least_page() <= (@page_size else 1) <= (original.page_size else 1)
    and match (@fields, original.fields) {
      (some(kept), some(children)) =>
        are_versions(kept.entry_list(), children.entry_list(), levels - 1)
      (none, none) => true
      else => false
    }
}

// Returns the query with just the fields and page sizes of `plan`, which is a version of its own
// plan. `cut_query_has_plan` says what that amounts to.
pub fn Query.cut_to(self, plan: [Branch]) -> Query {
  claim result.is_cut(self, plan)

  Query { schema: @schema, fields: cut_all(@fields, plan) }
}

fn cut_all(selections: Map<Name, Selection>, branches: [Branch]) -> Map<Name, Selection> {
  claim are_cut(result, selections, branches)

  Map.of(branches, branch => (copy branch.key, selections[branch.key].cut_to(branch)))
}

fn Selection.cut_to(self, branch: Branch) -> Selection {
  claim result.is_cut(self, branch)

  Selection {
    field: @field,
    page_size: if @page_size is none { none } else { branch.page_size },
    min_page_size: @min_page_size,
    optional: @optional,
    fields: if @fields is some(children) { cut_all(children, branch.children) } else { none },
  }
}

// Whether it has the fields of `original` that are in `plan`, each with the plan's page size.
pub spec fn Query.is_cut(self, original: Query, plan: [Branch]) -> Bool {
  @schema == original.schema and are_cut(@fields, original.fields, plan)
}

// It says nothing of branches that repeat a key, which a query's plan never does.
spec fn are_cut(
  cut: Map<Name, Selection>,
  original: Map<Name, Selection>,
  branches: [Branch],
) -> Bool {
  if not branches.all_distinct(branch => branch.key) { return true }
  now = cut.entry_list()
  now.size == branches.size and every i in 0..branches.size {
    now[i].key == branches[i].key
      and original.get(now[i].key) is some(was)
      and now[i].value.is_cut(was, branches[i])
  }
}

spec fn Selection.is_cut(self, original: Selection, branch: Branch) -> Bool {
  @field == original.field
    and (@min_page_size, @optional) == (original.min_page_size, original.optional)
    and @page_size == (if original.page_size is none { none } else { some(branch.page_size) })
    and match (@fields, original.fields) {
      (some(cut), some(children)) => are_cut(cut, children, branch.children)
      (none, none) => true
      else => false
    }
}
