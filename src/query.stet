// A data request as a gateway submits it, and how it's matched with its schema.
import json { Json }
import ./cost { Branch }
import ./problem
import ./schema { Field, Name, PageSize, Schema }

pub data Query is Json { schema: Name, fields: Map<Name, Selection> }

// A selection's key is the name of its field, unless `field` gives another. So one field can be
// asked for several times, under different keys.
pub data Selection is Json {
  field: Name? = none,
  page_size: PageSize? = none,
  fields: Map<Name, Selection>? = none,
}

const depth_limit = 32

// Returns a branch for each of the query's fields, in order. Fails if it doesn't fit the schema.
pub fn Query.plan(self, schema: Schema) -> List<Branch> {
  if @fields.is_empty() { fail problem.at("fields", "no_fields", "can't be empty") }
  @fields.map((key, selection) => selection.plan(key, schema, schema.fields, "", 1))
}

// `offered` is the fields of the record that it's selected from, which is at the path `parent`.
fn Selection.plan(
  self,
  key: Name,
  schema: Schema,
  offered: Map<Name, Field>,
  parent: Str,
  depth: Int,
) -> Branch {
  path = problem.path_to(parent, key)
  if depth > depth_limit {
    fail problem.at(path, "too_deep", "is over {depth_limit} levels deep")
  }

  field =
    offered.get(@field else key) else fail problem.at(path, "unknown_field", "isn't in the schema")
  page_size = @page_size_for(field, path)
  var branch = Branch { key, fetch_cost: field.cost, record_cost: 0, page_size, children: [] }

  type_name = field.record_type else {
    if @fields is not none {
      fail problem.at(path, "not_a_record", "has no fields to select")
    }

    return branch
  }

  record_type = schema.types.get(type_name) else panic("a saved schema has been checked")
  branch.record_cost = record_type.cost
  if @fields is some(selections) {
    for child_key, child in selections {
      branch.children.push(child.plan(child_key, schema, record_type.fields, path, depth + 1))
    }
  }

  branch
}

fn Selection.page_size_for(self, field: Field, path: Str) -> PageSize {
  match (@page_size, field.max_page_size) {
    (none, none) => 1
    (some(size), some(most)) if size <= most => size
    (some(_), some(most)) => fail problem.at(path, "page_too_large", "has pages of at most {most}")
    (none, some(_)) =>
      fail problem.at(path, "page_size_needed", "is a list, so it needs a page_size")
    (some(_), none) => fail problem.at(path, "not_a_list", "isn't a list, so it takes no page_size")
  }
}

// Returns the query with the page sizes of `plan`, which is its own plan or a shrunk copy of that.
pub fn Query.with_page_sizes(self, plan: [Branch]) -> Query {
  var resized = copy self
  set_page_sizes(edit resized.fields, plan)
  resized
}

fn set_page_sizes(edit selections: Map<Name, Selection>, branches: [Branch]) {
  for branch in branches {
    edit selection = selections.get(branch.key) else panic("each branch comes from a selection")
    if selection.page_size is not none { selection.page_size = branch.page_size }
    if edit selection.fields is some(children) { set_page_sizes(edit children, branch.children) }
  }
}
