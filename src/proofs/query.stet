// Why a query's plan costs what the query does.
part of query

pub proof fn plan_has_full_cost(query: Query, schema: Schema, plan: [Branch]) {
  require query.matches(schema), query.has_plan(schema, plan)

  claim worst_total(plan) == query.full_cost(schema)

  branches_have_full_cost(plan, query.fields, schema, schema.fields, promised_depth)
}

proof fn branches_have_full_cost(
  branches: [Branch],
  selections: Map<Name, Selection>,
  schema: Schema,
  offered: Map<Name, Field>,
  levels: Int,
) {
  require all_match(selections, schema, offered, levels)
  require are_branches_of(branches, selections, schema, offered)

  claim worst_total(branches) == full_total(selections, schema, offered, levels)

  entries = selections.entry_list()
  prove every i in 0..branches.size {
    worst_cost(branches[i]) == entries[i].value.full_cost(entries[i].key, schema, offered, levels)
  } by {
    branch_has_full_cost(branches[i], entries[i].value, schema, offered, levels)
  }
}

proof fn branch_has_full_cost(
  branch: Branch,
  selection: Selection,
  schema: Schema,
  offered: Map<Name, Field>,
  levels: Int,
) {
  require selection.matches(branch.key, schema, offered, levels)
  require is_branch_of(branch, selection, schema, offered)

  claim worst_cost(branch) == selection.full_cost(branch.key, schema, offered, levels)

  if offered.get(selection.field else branch.key) is some(field)
      and field.record_type is some(type_name)
      and schema.types.get(type_name) is some(record_type)
      and selection.fields is some(selections) {
    branches_have_full_cost(branch.children, selections, schema, record_type.fields, levels - 1)
  }
}
