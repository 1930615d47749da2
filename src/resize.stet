// Writes the page sizes of a shrunk plan back into its query.
part of query

// Whether it has the same schema, keys and fields as `original`, in order, and no page is larger.
pub spec fn Query.is_smaller(self, original: Query) -> Bool {
  @schema == original.schema and are_smaller(@fields, original.fields)
}

spec fn are_smaller(smaller: Map<Name, Selection>, original: Map<Name, Selection>) -> Bool {
  (now, was) = (smaller.entry_list(), original.entry_list())
  now.size == was.size and every i in 0..was.size {
    now[i].key == was[i].key and now[i].value.is_smaller(was[i].value)
  }
}

spec fn Selection.is_smaller(self, original: Selection) -> Bool {
  @field == original.field
    and (@page_size is none) == (original.page_size is none)
    and (@page_size else 1) <= (original.page_size else 1)
    and match (@fields, original.fields) {
      (some(smaller), some(children)) => are_smaller(smaller, children)
      (none, none) => true
      else => false
    }
}

// Returns the query with the page sizes of `plan`, which is its own plan or a shrunk copy of that.
// `resized_query_has_plan` says what that amounts to.
pub fn Query.with_page_sizes(self, plan: [Branch]) -> Query {
  claim result.is_resized(self, plan)

  var resized = copy self
  set_page_sizes(edit resized.fields, plan)
  resized
}

fn set_page_sizes(edit selections: Map<Name, Selection>, branches: [Branch]) {
  claim are_resized(selections, old selections, branches)

  spec was = selections.entry_list()
  for at, branch in branches {
    invariant every i in 0..was.size {
      selections.entry_list()[i].key == was[i].key
        and if i < at {
          selections.entry_list()[i].value.is_resized(was[i].value, branches[i])
        } else {
          identical(selections.entry_list()[i].value, was[i].value)
        }
    }

    selections.value_at(at).set_page_size(branch)
  }
}

fn Selection.set_page_size(edit self, branch: Branch) {
  claim @is_resized(old self, branch)

  if @page_size is not none { @page_size = branch.page_size }
  if edit @fields is some(children) { set_page_sizes(edit children, branch.children) }
}

// Whether it's `original`, with each list's page size taken from the same place in `plan`.
pub spec fn Query.is_resized(self, original: Query, plan: [Branch]) -> Bool {
  @schema == original.schema and are_resized(@fields, original.fields, plan)
}

spec fn are_resized(
  resized: Map<Name, Selection>,
  original: Map<Name, Selection>,
  branches: [Branch],
) -> Bool {
  (now, was) = (resized.entry_list(), original.entry_list())
  now.size == was.size and every i in 0..min(was.size, branches.size) {
    now[i].key == was[i].key and now[i].value.is_resized(was[i].value, branches[i])
  }
}

spec fn Selection.is_resized(self, original: Selection, branch: Branch) -> Bool {
  @field == original.field
    and @page_size == (if original.page_size is none { none } else { some(branch.page_size) })
    and match (@fields, original.fields) {
      (some(resized), some(children)) => are_resized(resized, children, branch.children)
      (none, none) => true
      else => false
    }
}
