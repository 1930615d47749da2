// Why a query's plan costs what the query does.
part of query

pub proof fn plan_has_full_cost(query: Query, schema: Schema, plan: [Branch], limit: PageSize) {
  require query.fits(schema), query.has_plan(schema, plan)

  claim limited_total(plan, limit) == query.full_cost(schema, limit)

  branches_have_full_cost(plan, query.fields, schema, schema.fields, limit, 32)
}

proof fn branches_have_full_cost(
  branches: [Branch],
  selections: Map<Name, Selection>,
  schema: Schema,
  offered: Map<Name, Field>,
  limit: PageSize,
  levels: Int,
) {
  require all_fit(selections, schema, offered, levels)
  require are_branches_of(branches, selections, schema, offered)

  claim limited_total(branches, limit) == full_total(selections, schema, offered, limit, levels)

  entries = selections.entry_list()
  prove every i in 0..branches.size {
    limited_cost(branches[i], limit)
      == entries[i].value.full_cost(entries[i].key, schema, offered, limit, levels)
  } by {
    branch_has_full_cost(branches[i], entries[i].value, schema, offered, limit, levels)
  }
}

proof fn branch_has_full_cost(
  branch: Branch,
  selection: Selection,
  schema: Schema,
  offered: Map<Name, Field>,
  limit: PageSize,
  levels: Int,
) {
  require selection.fits(branch.key, schema, offered, levels)
  require is_branch_of(branch, selection, schema, offered)

  claim limited_cost(branch, limit)
    == selection.full_cost(branch.key, schema, offered, limit, levels)

  if offered.get(selection.field else branch.key) is some(field)
      and field.record_type is some(type_name)
      and schema.types.get(type_name) is some(record_type)
      and selection.fields is some(selections) {
    branches_have_full_cost(
      branch.children,
      selections,
      schema,
      record_type.fields,
      limit,
      levels - 1,
    )
  }
}
