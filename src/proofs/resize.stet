// Why a query that's given a shrunk plan's page sizes is accepted, and has that plan.
part of query

pub proof fn resized_query_has_plan(
  resized: Query,
  original: Query,
  schema: Schema,
  smaller: [Branch],
  plan: [Branch],
) {
  require original.fits(schema), original.has_plan(schema, plan)
  require is_shrunk(smaller, plan), resized.is_resized(original, smaller)

  claim resized.fits(schema) and resized.has_plan(schema, smaller) and resized.is_smaller(original)

  resized_selections_have_plan(
    resized.fields,
    original.fields,
    schema,
    schema.fields,
    smaller,
    plan,
    32,
  )
}

proof fn resized_selections_have_plan(
  resized: Map<Name, Selection>,
  original: Map<Name, Selection>,
  schema: Schema,
  offered: Map<Name, Field>,
  smaller: [Branch],
  plan: [Branch],
  levels: Int,
) {
  require all_fit(original, schema, offered, levels),
    are_branches_of(plan, original, schema, offered)
  require is_shrunk(smaller, plan), are_resized(resized, original, smaller)
  decreases (max(levels, 0), 1)

  claim all_fit(resized, schema, offered, levels)
  claim are_branches_of(smaller, resized, schema, offered)
  claim are_smaller(resized, original)

  (now, was) = (resized.entry_list(), original.entry_list())
  prove every i in 0..plan.size {
    now[i].value.fits(smaller[i].key, schema, offered, levels)
      and is_branch_of(smaller[i], now[i].value, schema, offered)
      and now[i].value.is_smaller(was[i].value)
  } by {
    resized_selection_has_branch(
      now[i].value,
      was[i].value,
      schema,
      offered,
      smaller[i],
      plan[i],
      levels,
    )
  }
}

proof fn resized_selection_has_branch(
  resized: Selection,
  original: Selection,
  schema: Schema,
  offered: Map<Name, Field>,
  smaller: Branch,
  branch: Branch,
  levels: Int,
) {
  require original.fits(branch.key, schema, offered, levels),
    is_branch_of(branch, original, schema, offered)
  require shrink.is_shrunk_branch(smaller, branch), resized.is_resized(original, smaller)
  decreases (max(levels, 0), 0)

  claim resized.fits(smaller.key, schema, offered, levels)
  claim is_branch_of(smaller, resized, schema, offered)
  claim resized.is_smaller(original)

  if offered.get(original.field else branch.key) is some(field)
      and field.record_type is some(type_name)
      and schema.types.get(type_name) is some(record_type)
      and (resized.fields, original.fields) is (some(now), some(was)) {
    resized_selections_have_plan(
      now,
      was,
      schema,
      record_type.fields,
      smaller.children,
      branch.children,
      levels - 1,
    )
  }
}
