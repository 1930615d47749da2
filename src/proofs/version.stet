// Why a query that's cut to a version of its plan is permitted, is accepted, and has that plan.
part of query

pub proof fn cut_query_has_plan(
  cut: Query,
  original: Query,
  schema: Schema,
  version: [Branch],
  plan: [Branch],
) {
  require original.fits(schema), original.has_plan(schema, plan)
  require is_version(version, plan), version.size > 0, cut.is_cut(original, version)

  claim cut.fits(schema) and cut.has_plan(schema, version) and cut.is_version_of(original)
}
