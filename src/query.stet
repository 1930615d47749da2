// A data request as a gateway submits it, and how it's matched with its schema.
part version, proofs/least, proofs/query, proofs/version

import json { Json }
import ./cost { Branch, worst_cost, worst_total }
import ./problem
import ./prune { bare_cost, is_enough, is_version, required_total }
import ./schema { Field, Name, PageSize, Schema }

pub data Query is Json { schema: Name, fields: Map<Name, Selection> }

// A selection's key is the name of its field, unless `field` gives another. So one field can be
// asked for several times, under different keys.
pub data Selection is Json {
  field: Name? = none,
  page_size: PageSize? = none,
  min_page_size: PageSize?? = none,
  optional: Bool?? = none,
  fields: Map<Name, Selection>? = none,
}
  // A mark that's left out is none, and not its default, so that a suggestion has just the marks
  // that were sent. The inner none is a null.
  where min_page_size is not some(none) and optional is not some(none), "can't have a null mark"

pub fn Selection.least_page(self) -> PageSize {
  claim result == ((@min_page_size else none) else 1)

  if @min_page_size is some(some(least)) { least } else { 1 }
}

pub fn Selection.is_optional(self) -> Bool {
  claim result == ((@optional else none) else false)

  @optional is some(some(true))
}

const depth_limit = 32

// The depth that NOTES.md allows, for specs and proofs only. They don't use `depth_limit`, so that
// a slip in that number fails a proof, and doesn't change what's claimed along with the code.
const promised_depth = 32

// Whether the schema has every field that's asked for, and allows its page size.
pub spec fn Query.matches(self, schema: Schema) -> Bool {
  @fields.size > 0 and all_match(@fields, schema, schema.fields, promised_depth)
}

spec fn all_match(
  selections: Map<Name, Selection>,
  schema: Schema,
  offered: Map<Name, Field>,
  levels: Int,
) -> Bool {
  every entry in selections.entry_list() { entry.value.matches(entry.key, schema, offered, levels) }
}

// `levels` is how deep it may go, counting itself.
spec fn Selection.matches(
  self,
  key: Name,
  schema: Schema,
  offered: Map<Name, Field>,
  levels: Int,
) -> Bool {
  field = offered.get(@field else key) else return false
  has_page_size = match field.max_page_size {
    some(most) => @page_size is some(size) and @least_page() <= size <= most
    none => @page_size is none and @min_page_size is none
  }

  if levels < 1 or not has_page_size { return false }
  type_name = field.record_type else return @fields is none
  record_type = schema.types.get(type_name) else return false
  selections = @fields else return true
  all_match(selections, schema, record_type.fields, levels - 1)
}

// Whether `plan` has each of the query's fields and no others, with its page size, marks and costs.
pub spec fn Query.has_plan(self, schema: Schema, plan: [Branch]) -> Bool {
  are_branches_of(plan, @fields, schema, schema.fields)
}

spec fn are_branches_of(
  branches: [Branch],
  selections: Map<Name, Selection>,
  schema: Schema,
  offered: Map<Name, Field>,
) -> Bool {
  entries = selections.entry_list()
  branches.size == entries.size and every i in 0..branches.size {
    branches[i].key == entries[i].key
      and is_branch_of(branches[i], entries[i].value, schema, offered)
  }
}

spec fn is_branch_of(
  branch: Branch,
  selection: Selection,
  schema: Schema,
  offered: Map<Name, Field>,
) -> Bool {
  field = offered.get(selection.field else branch.key) else return false
  if branch.fetch_cost != field.cost
      or branch.page_size != (selection.page_size else 1)
      or branch.min_page_size != selection.least_page()
      or branch.is_optional != selection.is_optional() {
    return false
  }

  type_name = field.record_type
    else return branch.record_cost == 0 and branch.children.is_empty() and selection.fields is none
  record_type = schema.types.get(type_name) else return false
  branch.record_cost == record_type.cost and match selection.fields {
    some(selections) => are_branches_of(branch.children, selections, schema, record_type.fields)
    none => branch.children.is_empty()
  }
}

// What a query that matches its schema costs if every page comes back full. This is README.md's
// formula.
pub spec fn Query.full_cost(self, schema: Schema) -> Int {
  full_total(@fields, schema, schema.fields, promised_depth)
}

// `levels` is only there to show that the recursion ends.
spec fn full_total(
  selections: Map<Name, Selection>,
  schema: Schema,
  offered: Map<Name, Field>,
  levels: Int,
) -> Int {
  decreases (max(levels, 0), 1)

  selections.entry_list().sum(entry => entry.value.full_cost(entry.key, schema, offered, levels))
}

spec fn Selection.full_cost(
  self,
  key: Name,
  schema: Schema,
  offered: Map<Name, Field>,
  levels: Int,
) -> Int {
  decreases (max(levels, 0), 0)

  if levels < 1 { return 0 }
  field = offered.get(@field else key) else return 0
  type_name = field.record_type else return field.cost
  record_type = schema.types.get(type_name) else return 0
  records = @page_size else 1
  selections = @fields else return field.cost + records * record_type.cost
  below = full_total(selections, schema, record_type.fields, levels - 1)
  field.cost + records * (record_type.cost + below)
}

// Returns a branch for each of the query's fields, in order. Fails if it doesn't match the schema.
pub fn Query.plan(self, schema: Schema) -> List<Branch> {
  claim succeeds == @matches(schema)
  claim if succeeds { @has_plan(schema, result) }

  if @fields.is_empty() { fail problem.at("fields", "no_fields", "can't be empty") }
  @fields.map((key, selection) => selection.plan(key, schema, schema.fields, "", 1))
}

// `offered` is the fields of the record that it's selected from, which is at the path `parent`.
fn Selection.plan(
  self,
  key: Name,
  schema: Schema,
  offered: Map<Name, Field>,
  parent: Str,
  depth: Int,
) -> Branch {
  claim succeeds == @matches(key, schema, offered, depth_limit + 1 - depth)
  claim if succeeds {
    result.key == key and is_branch_of(result, self, schema, offered)
  }

  path = problem.path_to(parent, key)
  if depth > depth_limit {
    fail problem.at(path, "too_deep", "is over {depth_limit} levels deep")
  }

  field =
    offered.get(@field else key) else fail problem.at(path, "unknown_field", "isn't in the schema")
  var branch = Branch {
    key,
    fetch_cost: field.cost,
    record_cost: 0,
    page_size: @page_size_for(field, path),
    children: [],
    min_page_size: @min_page_size_for(path),
    is_optional: @is_optional(),
  }

  type_name = field.record_type else {
    if @fields is not none {
      fail problem.at(path, "not_a_record", "has no fields to select")
    }

    return branch
  }

  record_type = schema.types.get(type_name) else panic("a saved schema has been checked")
  branch.record_cost = record_type.cost
  if @fields is some(selections) {
    for child_key, child in selections {
      branch.children.push(child.plan(child_key, schema, record_type.fields, path, depth + 1))
    }
  }

  branch
}

fn Selection.page_size_for(self, field: Field, path: Str) -> PageSize {
  match (@page_size, field.max_page_size) {
    (none, none) => 1
    (some(size), some(most)) if size <= most => size
    (some(_), some(most)) => fail problem.at(path, "page_too_large", "has pages of at most {most}")
    (none, some(_)) =>
      fail problem.at(path, "page_size_needed", "is a list, so it needs a page_size")
    (some(_), none) => fail problem.at(path, "not_a_list", "isn't a list, so it takes no page_size")
  }
}

// By now it's known to have a page size if and only if it's a list.
fn Selection.min_page_size_for(self, path: Str) -> PageSize {
  if @min_page_size is none { return 1 }
  page_size = @page_size
    else fail problem.at(path, "not_a_list", "isn't a list, so it takes no min_page_size")
  if @least_page() > page_size {
    fail problem.at(path, "min_over_page_size", "has a min_page_size above its page_size")
  }

  @least_page()
}
