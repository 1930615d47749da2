// Why making a version's pages smaller gives another version.
part of shrink

proof fn shrunk_is_version(smaller: [Branch], kept: [Branch], plan: [Branch]) {
  require is_shrunk(smaller, kept), is_version(kept, plan)

  claim is_version(smaller, plan)

  if plan.last() is some(last) {
    earlier = plan[..plan.size - 1]
    if last.is_optional and is_version(kept, earlier) {
      shrunk_is_version(smaller, kept, earlier)
    } else {
      at = kept.size - 1
      shrunk_is_version(smaller[..at], kept[..at], earlier)
      shrunk_is_version(smaller[at].children, kept[at].children, last.children)
    }
  }
}
