// Why no permitted version of a query costs less than its plan's bare branches.
part of query

pub proof fn version_cost_is_enough(
  version: Query,
  original: Query,
  schema: Schema,
  plan: [Branch],
) {
  require original.has_plan(schema, plan), version.is_version_of(original)

  claim is_enough(version.full_cost(schema), plan)

  (now, was) = (version.fields.entry_list(), original.fields.entry_list())
  versions_cost_enough(now, was, schema, schema.fields, plan, promised_depth)
}

proof fn versions_cost_enough(
  version: [MapEntry<Name, Selection>],
  original: [MapEntry<Name, Selection>],
  schema: Schema,
  offered: Map<Name, Field>,
  plan: [Branch],
  levels: Int,
) {
  require are_versions(version, original, levels)
  require plan.size == original.size and every i in 0..plan.size {
    plan[i].key == original[i].key and is_branch_of(plan[i], original[i].value, schema, offered)
  }

  decreases (max(levels, 0), original.size)

  spec total = version.sum(entry => entry.value.full_cost(entry.key, schema, offered, levels))
  claim required_total(plan) <= total
  claim version.is_empty() or any branch in plan { bare_cost(branch) <= total }

  if original.last() is some(last) {
    at = original.size - 1
    if last.value.is_optional() and are_versions(version, original[..at], levels) {
      versions_cost_enough(version, original[..at], schema, offered, plan[..at], levels)
    } else {
      kept = version.size - 1
      versions_cost_enough(version[..kept], original[..at], schema, offered, plan[..at], levels)
      version_costs_enough(version[kept].value, last.value, schema, offered, plan[at], levels)
    }
  }
}

proof fn version_costs_enough(
  version: Selection,
  original: Selection,
  schema: Schema,
  offered: Map<Name, Field>,
  branch: Branch,
  levels: Int,
) {
  require version.is_version_of(original, levels), is_branch_of(branch, original, schema, offered)
  decreases (max(levels, 0), 0)

  claim bare_cost(branch) <= version.full_cost(branch.key, schema, offered, levels)

  if offered.get(original.field else branch.key) is some(field)
      and field.record_type is some(type_name)
      and schema.types.get(type_name) is some(record_type)
      and (version.fields, original.fields) is (some(now), some(was)) {
    versions_cost_enough(
      now.entry_list(),
      was.entry_list(),
      schema,
      record_type.fields,
      branch.children,
      levels - 1,
    )
    below = full_total(now, schema, record_type.fields, levels - 1)
    prove branch.min_page_size * (branch.record_cost + required_total(branch.children))
      <= (version.page_size else 1) * (branch.record_cost + below)
  }
}
