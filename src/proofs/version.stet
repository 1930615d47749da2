// Why a query that's cut to a version of its plan is permitted, is accepted, and has that plan.
part of query

pub proof fn cut_query_has_plan(
  cut: Query,
  original: Query,
  schema: Schema,
  version: [Branch],
  plan: [Branch],
) {
  require original.matches(schema), original.has_plan(schema, plan)
  require is_version(version, plan), version.size > 0, cut.is_cut(original, version)

  claim cut.matches(schema) and cut.has_plan(schema, version) and cut.is_version_of(original)

  cut_selections_have_plan(
    cut.fields, original.fields, schema, schema.fields, version, plan, promised_depth,
  )
}

proof fn cut_selections_have_plan(
  cut: Map<Name, Selection>,
  original: Map<Name, Selection>,
  schema: Schema,
  offered: Map<Name, Field>,
  version: [Branch],
  plan: [Branch],
  levels: Int,
) {
  require all_match(original, schema, offered, levels),
    are_branches_of(plan, original, schema, offered)
  require is_version(version, plan), are_cut(cut, original, version)
  decreases (max(levels, 0), plan.size + 2)

  claim all_match(cut, schema, offered, levels)
  claim are_branches_of(version, cut, schema, offered)
  claim are_versions(cut.entry_list(), original.entry_list(), levels)

  (now, was) = (cut.entry_list(), original.entry_list())
  version_keeps_keys(version, plan)

  cut_entries_have_plan(now, was, original, schema, offered, version, plan, levels)
}

spec fn has_distinct_keys(branches: [Branch]) -> Bool {
  every j in 0..branches.size {
    every i in 0..j { branches[i].key != branches[j].key }
  }
}

proof fn version_keeps_keys(version: [Branch], plan: [Branch]) {
  require is_version(version, plan), has_distinct_keys(plan)

  claim has_distinct_keys(version)
  claim every kept in version {
    any branch in plan { branch.key == kept.key }
  }

  if plan.last() is some(last) {
    earlier = plan[..plan.size - 1]
    if last.is_optional and is_version(version, earlier) {
      version_keeps_keys(version, earlier)
    } else {
      version_keeps_keys(version[..version.size - 1], earlier)
    }
  }
}

// The same for the first few of each, where `was` are entries of `original`.
proof fn cut_entries_have_plan(
  now: [MapEntry<Name, Selection>],
  was: [MapEntry<Name, Selection>],
  original: Map<Name, Selection>,
  schema: Schema,
  offered: Map<Name, Field>,
  version: [Branch],
  plan: [Branch],
  levels: Int,
) {
  require is_version(version, plan)
  require was.size == plan.size and every i in 0..was.size {
    plan[i].key == was[i].key
      and was[i].value.matches(was[i].key, schema, offered, levels)
      and is_branch_of(plan[i], was[i].value, schema, offered)
      and original.get(was[i].key) is some(found)
      and identical(found, was[i].value)
  }

  require now.size == version.size and every i in 0..now.size {
    now[i].key == version[i].key
      and original.get(now[i].key) is some(found)
      and now[i].value.is_cut(found, version[i])
  }

  decreases (max(levels, 0), plan.size + 1)

  claim are_versions(now, was, levels)
  claim every i in 0..now.size {
    now[i].value.matches(now[i].key, schema, offered, levels)
      and is_branch_of(version[i], now[i].value, schema, offered)
  }

  if plan.last() is some(last) {
    at = plan.size - 1
    if last.is_optional and is_version(version, plan[..at]) {
      cut_entries_have_plan(now, was[..at], original, schema, offered, version, plan[..at], levels)
    } else {
      kept = version.size - 1
      cut_entries_have_plan(
        now[..kept],
        was[..at],
        original,
        schema,
        offered,
        version[..kept],
        plan[..at],
        levels,
      )
      cut_selection_has_branch(
        now[kept].value,
        was[at].value,
        schema,
        offered,
        version[kept],
        last,
        levels,
      )
    }
  }
}

proof fn cut_selection_has_branch(
  cut: Selection,
  original: Selection,
  schema: Schema,
  offered: Map<Name, Field>,
  version: Branch,
  branch: Branch,
  levels: Int,
) {
  require original.matches(branch.key, schema, offered, levels),
    is_branch_of(branch, original, schema, offered)
  require prune.is_version_branch(version, branch), cut.is_cut(original, version)
  decreases (max(levels, 0), 0)

  claim cut.matches(version.key, schema, offered, levels)
  claim is_branch_of(version, cut, schema, offered)
  claim cut.is_version_of(original, levels)

  if offered.get(original.field else branch.key) is some(field)
      and field.record_type is some(type_name)
      and schema.types.get(type_name) is some(record_type)
      and (cut.fields, original.fields) is (some(now), some(was)) {
    cut_selections_have_plan(
      now,
      was,
      schema,
      record_type.fields,
      version.children,
      branch.children,
      levels - 1,
    )
  }
}
